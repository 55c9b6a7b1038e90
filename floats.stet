// An array that kernels can write. The module loops has its name too.
//
// An array is dealt out in blocks to *shelves*, each with its own lock. Neighboring blocks are on
// different shelves, so threads that keep to their own regions seldom want the same one.

pub module

import tasks

const block_size = 1024

// With more than this, two shelves may share a lock.
const shelf_count = 128

// Numbers that all of a team's threads can read and write. What one run writes is there for the
// caller and for the next run. Within a run, don't read an item that another index writes, since
// that may or may not have run yet.
pub unique type Floats { key: tasks.Notify, pub readonly size: Size } cleanup free(key, size)

// Returns an array of zeros.
pub fn Floats.new(size: Size) -> Floats uses Shelves, tasks {
  key = tasks.Notify.new()
  blocks = size.ceil_div(block_size)
  for shelf in 0..min(blocks, shelf_count) {
    Shelves.add(shelf, key, (blocks - shelf).ceil_div(shelf_count) * block_size)
  }

  Floats { key, size }
}

fn free(key: tasks.Notify, size: Size) {
  for shelf in 0..min(size.ceil_div(block_size), shelf_count) { Shelves.remove(shelf, key) }
}

// Fills `into` with the items from `start` on.
pub fn Floats.read(self, start: Int, edit into: [F64]) uses Shelves {
  require 0 <= start <= @size - into.size

  each_piece(
    start,
    into.size,
    (shelf, at, from, to) => Shelves.read(shelf, @key, at, edit into[from..to]),
  )
}

// Stores `items` from `start` on.
pub fn Floats.write(self, start: Int, items: [F64]) uses Shelves {
  require 0 <= start <= @size - items.size

  each_piece(
    start,
    items.size,
    (shelf, at, from, to) => Shelves.write(shelf, @key, at, items[from..to]),
  )
}

// This and `set` take a lock for each item, so in a cheap kernel use `read` and `write`.
pub fn Floats.get(self, index: Int) -> F64 uses Shelves {
  var item = [0.0]
  @read(index, edit item)
  item[0]
}

pub fn Floats.set(self, index: Int, value: F64) uses Shelves { @write(index, [value]) }

pub fn Floats.to_list(self) -> List<F64> uses Shelves {
  var items = List.filled(@size, 0.0)
  @read(0, edit items)
  items
}

// Cuts `count` items at the edges of blocks. `visit` gets each piece's shelf, its place there, and
// where it starts and ends among those items.
inline fn each_piece(start: Int, count: Int, visit: fn(Int, Int, Int, Int)) {
  var done = 0
  while done < count {
    (block, offset) = ((start + done) / block_size, (start + done) % block_size)
    end = min(done + block_size - offset, count)
    visit(block % shelf_count, block / shelf_count * block_size + offset, done, end)
    done = end
  }
}

// Holds every array's items. It provides itself, so a program needn't mention it.
pub port Shelves {
  internal add(shelf: Int, key: tasks.Notify, size: Size)
  internal remove(shelf: Int, key: tasks.Notify)
  internal read(shelf: Int, key: tasks.Notify, at: Int, edit into: [F64])
  internal write(shelf: Int, key: tasks.Notify, at: Int, items: [F64])
}

default Shelves = List.filled_by(shelf_count, _ => Shelf {})

locked type Shelf { arrays: Map<tasks.Notify, List<F64>> = Map() }

Shelf is Shelves {
  fn add(edit self, _shelf: Int, key: tasks.Notify, size: Size) {
    @arrays[key] = List.filled(size, 0.0)
  }

  fn remove(edit self, _shelf: Int, key: tasks.Notify) { _ = @arrays.swap_remove(key) }

  fn read(self, _shelf: Int, key: tasks.Notify, at: Int, edit into: [F64]) {
    array = @arrays.get(key) else panic("an array is kept until it's dropped")
    into.copy_from(array[at..at + into.size])
  }

  fn write(edit self, _shelf: Int, key: tasks.Notify, at: Int, items: [F64]) {
    edit array = @arrays.get(key) else panic("an array is kept until it's dropped")
    array[at..at + items.size].copy_from(items)
  }
}
