// An array that kernels can write. The module loops has its name too.
//
// An array is cut into *pieces*, which are dealt out to *shelves*, each with its own lock.
// Neighboring pieces are on different shelves, so threads that keep to their own regions seldom
// want the same one.

pub module

import ./engine/copies { ArrayCopy, Copies, Dropped }
import ./kernels { Span }

// With more than this, two shelves may share a lock.
const shelf_count = 128
const piece_size = 1024

// Where a piece is kept.
data Place { shelf: u32, slot: u32 }

// Numbers that all of a team's threads can read and write. What one run writes is there for the
// caller and for the next run. Within a run, don't read an item that another index writes, since
// that may or may not have run yet.
pub unique type Floats { pub readonly size: Size, places: List<Place>, serial: Size }
  cleanup free(places, serial, size)

// Returns an array of zeros.
pub fn Floats.new(size: Size) -> Floats uses Shelves {
  serial = Shelves.next_serial(0)
  pieces = size.ceil_div(piece_size)
  places = List.filled_by(pieces, piece => {
    shelf = (first_shelf(serial) + piece * max(shelf_count / pieces, 1)) % shelf_count
    Place {
      shelf: u32(shelf),
      slot: Shelves.add(shelf, min(piece_size, size - piece * piece_size)),
    }
  })

  Floats { size, places, serial }
}

// Where there's room, arrays that are made together get different shelves, since a kernel is likely
// to read one while it writes another.
fn first_shelf(serial: Size) -> Int { serial % shelf_count }

// Where a thread is told of dropped arrays. It's away from its neighbors' shelves, and from the one
// that gives serials.
fn shelf_of(thread: Int) -> Int { 3 * (thread + 1) % shelf_count }

// This leaves word on the shelves for each thread that may have a copy. If it went to `Copies`
// itself, a caller's function that drops an array would have to list that port, which is private.
fn free(places: [Place], serial: Size, size: Size) {
  for place in places {
    for thread in Shelves.remove(place.shelf, place.slot) {
      Shelves.add_dropped(shelf_of(thread), thread, Dropped { serial, size })
    }
  }
}

// Fills `into` with the items from `start` on.
pub fn Floats.read(self, start: Int, edit into: [F64]) uses Shelves {
  require 0 <= start <= @size - into.size

  @each_piece(start, into.size, (place, at, from, to) => {
    Shelves.read(place.shelf, place.slot, at, edit into[from..to])
  })
}

// Stores `items` from `start` on.
pub fn Floats.write(self, start: Int, items: [F64]) uses Shelves {
  require 0 <= start <= @size - items.size

  @each_piece(start, items.size, (place, at, from, to) => {
    Shelves.write(place.shelf, place.slot, at, items[from..to])
  })
}

// This and `set` take a lock for each item, so a cheap kernel should use `items`, `view` and
// `write`.
pub fn Floats.get(self, index: Int) -> F64 uses Shelves {
  require 0 <= index < @size

  (place, at) = @locate(index)
  Shelves.get(place.shelf, place.slot, at)
}

pub fn Floats.set(self, index: Int, value: F64) uses Shelves {
  require 0 <= index < @size

  (place, at) = @locate(index)
  Shelves.set(place.shelf, place.slot, at, value)
}

// Returns the items from `from` up to `to`. It's quicker than a `read` into a new list of zeros.
pub fn Floats.items(self, from: Int, to: Int) -> List<F64> uses Shelves {
  require 0 <= from <= to <= @size

  var items = List<F64>()
  @append_to(edit items, from, to)
  items
}

pub fn Floats.to_list(self) -> List<F64> uses Shelves { @items(0, @size) }

// Calls `look` with all of the items, for a kernel that reads them in scattered order. Each thread
// copies the array once in a run, so `look` may not see what the same run writes, even on the same
// thread. The memory is kept for later runs. Once the array has been dropped, the thread uses that
// memory again or frees it before it takes any more.
pub inline fn Floats.view<R: Owned>(self, span: Span, look: fn([F64]) -> R) -> R
    uses Copies, Shelves {
  items = @copy_for(span)
  look(items.value)
}

fn Floats.copy_for(self, span: Span) -> Frozen<List<F64>> {
  first = @places.first() else return Frozen.of(List<F64>())
  found = Copies.find(span.thread, span.run, @serial, @size)
  if found is some(kept) and kept.run == span.run { return kept.items }

  // A dropped array's copy is only freed here, so that a new one of the same size can use it.
  is_reused = found is not none
  if not is_reused { pass_on_dropped(span.thread, should_free: true) }

  var items = if take found is some(spare) { spare.items.into_owned() } else { List<F64>() }
  items.clear()
  @append_to(edit items, 0, @size)
  filled = Frozen.of(items)
  if Copies.keep(span.thread, ArrayCopy { run: span.run, serial: @serial, items: filled }) {
    Shelves.add_viewer(first.shelf, first.slot, span.thread)

    // Otherwise word of dropped arrays would pile up for a thread that never needs more memory.
    if is_reused { pass_on_dropped(span.thread, should_free: false) }
  }

  filled
}

fn pass_on_dropped(thread: Int, should_free: Bool) {
  Copies.note_dropped(thread, Shelves.take_dropped(shelf_of(thread), thread), should_free)
}

fn Floats.append_to(self, edit items: List<F64>, from: Int, to: Int) {
  items.reserve(to - from)
  @each_piece(from, to - from, (place, at, start, end) => {
    Shelves.append(place.shelf, place.slot, at, end - start, edit items)
  })
}

// Returns an item's piece, and how far into that it is.
inline fn Floats.locate(self, index: Size) -> (Place, Int) {
  (@places[index / piece_size], index % piece_size)
}

// Cuts `count` items at the edges of pieces. `visit` gets each part's piece, how far into that it
// is, and where it starts and ends among those items.
inline fn Floats.each_piece(self, start: Int, count: Int, visit: fn(Place, Int, Int, Int)) {
  var done = 0
  while done < count {
    (place, at) = @locate(start + done)
    end = min(done + piece_size - at, count)
    visit(place, at, done, end)
    done = end
  }
}

// Holds every array's items. It provides itself, so a program needn't mention it.
pub port Shelves {
  // Returns a number that this shelf has never given before.
  internal next_serial(shelf: Int) -> Size

  // Adds a piece of zeros for an array, and returns its slot.
  internal add(shelf: Int, size: Size) -> u32
  internal add_viewer(shelf: Int, slot: u32, thread: Int)

  // Frees a slot, and returns its viewers.
  internal remove(shelf: Int, slot: u32) -> List<Int>

  // Tells a thread that an array which it has viewed is gone.
  internal add_dropped(shelf: Int, thread: Int, array: Dropped)
  internal take_dropped(shelf: Int, thread: Int) -> List<Dropped>

  internal get(shelf: Int, slot: u32, at: Int) -> F64
  internal set(shelf: Int, slot: u32, at: Int, value: F64)
  internal read(shelf: Int, slot: u32, at: Int, edit into: [F64])
  internal append(shelf: Int, slot: u32, at: Int, count: Int, edit into: List<F64>)
  internal write(shelf: Int, slot: u32, at: Int, items: [F64])
}

default Shelves = List.filled_by(shelf_count, _ => Shelf {})

locked type Shelf {
  pieces: List<List<F64>> = [],
  // For each slot with an array's first piece, the threads that have copied that array.
  viewers: List<List<Int>> = [],
  // By thread.
  dropped: Map<Int, List<Dropped>> = Map(),
  free_slots: List<u32> = [],
  serials: Size = 0,
}

Shelf is Shelves {
  fn next_serial(edit self, _shelf: Int) -> Size {
    @serials += 1
    @serials
  }

  fn add(edit self, _shelf: Int, size: Size) -> u32 {
    slot = @free_slots.pop() else u32(@pieces.size)
    if slot == @pieces.size {
      @pieces.push([])
      @viewers.push([])
    }

    @pieces[slot] = List.filled(size, 0.0)
    slot
  }

  fn add_viewer(edit self, _shelf: Int, slot: u32, thread: Int) {
    _ = @viewers[slot].push_unique(thread)
  }

  fn remove(edit self, _shelf: Int, slot: u32) -> List<Int> {
    @pieces[slot] = []
    @free_slots.push(slot)
    @viewers[slot].take()
  }

  fn add_dropped(edit self, _shelf: Int, thread: Int, array: Dropped) {
    @dropped.get_or_insert(thread, []).push(array)
  }

  fn take_dropped(edit self, _shelf: Int, thread: Int) -> List<Dropped> {
    @dropped.swap_remove(thread) else []
  }

  fn get(self, _shelf: Int, slot: u32, at: Int) -> F64 { @pieces[slot][at] }

  fn set(edit self, _shelf: Int, slot: u32, at: Int, value: F64) { @pieces[slot][at] = value }

  fn read(self, _shelf: Int, slot: u32, at: Int, edit into: [F64]) {
    into.copy_from(@pieces[slot][at..at + into.size])
  }

  fn append(self, _shelf: Int, slot: u32, at: Int, count: Int, edit into: List<F64>) {
    into.extend(@pieces[slot][at..at + count])
  }

  fn write(edit self, _shelf: Int, slot: u32, at: Int, items: [F64]) {
    @pieces[slot][at..at + items.size].copy_from(items)
  }
}
