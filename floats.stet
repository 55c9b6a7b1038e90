// An array that kernels can write. The module loops has its name too.

pub module

import shared_memory { SharedWords, Words }

// Numbers that all of a team's threads can read and write, at the cost of a plain load or store.
// What one run writes is there for the caller and for the next run. Within a run, don't read an
// item that another index writes, since that may or may not have run yet.
pub unique type Floats { words: Words, pub readonly size: Size }

// Returns an array of zeros, or none if the system refuses the memory.
pub fn Floats.new(size: Size) -> Floats? uses SharedWords, tasks {
  Floats { words: try shared_memory.new_words(size), size }
}

pub inline fn Floats.get(self, index: Int) -> F64 uses SharedWords {
  F64.from_bits(@words.get(index))
}

pub inline fn Floats.set(self, index: Int, value: F64) uses SharedWords {
  @words.set_soon(index, value.bits())
}

// The compiler doesn't vectorize a loop that calls `get` or `set`. To have that, compute in a local
// array, and move its items with these two.
pub fn Floats.read(self, start: Int, edit into: [F64]) uses SharedWords {
  for i, edit item in into { item = @get(start + i) }
}

pub fn Floats.write(self, start: Int, items: [F64]) uses SharedWords {
  for i, item in items { @set(start + i, item) }
}

pub fn Floats.to_list(self) -> List<F64> uses SharedWords { List.filled_by(@size, i => @get(i)) }
