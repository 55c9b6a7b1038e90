// An array that kernels can write. The module loops has its name too.
//
// An array is cut into *pieces*, which are dealt out to *shelves*, each with its own lock.
// Neighboring pieces are on different shelves, so threads that keep to their own regions seldom
// want the same one.

pub module

import ./engine/copies { ArrayCopy, Copies }
import ./kernels { Span }

// With more than this, two shelves may share a lock.
const shelf_count = 128
const piece_size = 1024

// Where a piece is kept.
data Place { shelf: u32, slot: u32 }

// Numbers that all of a team's threads can read and write. What one run writes is there for the
// caller and for the next run. Within a run, don't read an item that another index writes, since
// that may or may not have run yet.
pub unique type Floats { pub readonly size: Size, places: List<Place>, serial: Size }
  cleanup free(places)

// Returns an array of zeros.
pub fn Floats.new(size: Size) -> Floats uses Shelves {
  serial = Shelves.next_serial(0)
  pieces = size.ceil_div(piece_size)
  places = List.filled_by(pieces, piece => {
    shelf = (first_shelf(serial) + piece * max(shelf_count / pieces, 1)) % shelf_count
    Place {
      shelf: u32(shelf),
      slot: Shelves.add(shelf, serial, min(piece_size, size - piece * piece_size)),
    }
  })

  Floats { size, places, serial }
}

// Where there's room, arrays that are made together get different shelves, since a kernel is likely
// to read one while it writes another.
fn first_shelf(serial: Size) -> Int { serial % shelf_count }

fn free(places: [Place]) {
  for place in places { Shelves.remove(place.shelf, place.slot) }
}

// Fills `into` with the items from `start` on.
pub fn Floats.read(self, start: Int, edit into: [F64]) uses Shelves {
  require 0 <= start <= @size - into.size

  @each_piece(start, into.size, (place, at, from, to) => {
    Shelves.read(place.shelf, place.slot, at, edit into[from..to])
  })
}

// Stores `items` from `start` on.
pub fn Floats.write(self, start: Int, items: [F64]) uses Shelves {
  require 0 <= start <= @size - items.size

  @each_piece(start, items.size, (place, at, from, to) => {
    Shelves.write(place.shelf, place.slot, at, items[from..to])
  })
}

// This and `set` take a lock for each item, so a cheap kernel should use `items`, `view` and
// `write`.
pub fn Floats.get(self, index: Int) -> F64 uses Shelves {
  require 0 <= index < @size

  (place, at) = @locate(index)
  Shelves.get(place.shelf, place.slot, at)
}

pub fn Floats.set(self, index: Int, value: F64) uses Shelves {
  require 0 <= index < @size

  (place, at) = @locate(index)
  Shelves.set(place.shelf, place.slot, at, value)
}

// Returns the items from `from` up to `to`. It's quicker than a `read` into a new list of zeros.
pub fn Floats.items(self, from: Int, to: Int) -> List<F64> uses Shelves {
  require 0 <= from <= to <= @size

  var items = List<F64>()
  @append_to(edit items, from, to)
  items
}

pub fn Floats.to_list(self) -> List<F64> uses Shelves { @items(0, @size) }

// Calls `look` with all of the items, for a kernel that reads them in scattered order. Each thread
// copies the array once in a run, so `look` may not see what the same run writes, even on the same
// thread. The memory is kept for later runs. Once the array has been dropped, the thread uses that
// memory again or frees it before it takes any more.
pub inline fn Floats.view<R: Owned>(self, span: Span, look: fn([F64]) -> R) -> R
    uses Copies, Shelves {
  kept = @copy_for(span)
  result = look(kept.items)
  Copies.put_back(span.thread, kept)
  result
}

fn Floats.copy_for(self, span: Span) -> ArrayCopy {
  var kept = Copies.take_out(span.thread, span.run, @serial, @size) else {
    free_unused_copies(span.thread)
    return ArrayCopy { run: span.run, serial: @serial, items: @to_list() }
  }

  if kept.run != span.run {
    (kept.run, kept.serial) = (span.run, @serial)
    kept.items.clear()
    @append_to(edit kept.items, 0, @size)
  }

  kept
}

// Frees a thread's copies of arrays that have no items on the shelves any more. That's done before
// each new copy, and not as an array is dropped, so that a new one of the same size can use them.
fn free_unused_copies(thread: Int) {
  for serial in Copies.serials(thread) {
    if not Shelves.has_piece_of(first_shelf(serial), serial) { Copies.remove(thread, serial) }
  }
}

fn Floats.append_to(self, edit items: List<F64>, from: Int, to: Int) {
  items.reserve(to - from)
  @each_piece(from, to - from, (place, at, start, end) => {
    Shelves.append(place.shelf, place.slot, at, end - start, edit items)
  })
}

// Returns an item's piece, and how far into that it is.
inline fn Floats.locate(self, index: Size) -> (Place, Int) {
  (@places[index / piece_size], index % piece_size)
}

// Cuts `count` items at the edges of pieces. `visit` gets each part's piece, how far into that it
// is, and where it starts and ends among those items.
inline fn Floats.each_piece(self, start: Int, count: Int, visit: fn(Place, Int, Int, Int)) {
  var done = 0
  while done < count {
    (place, at) = @locate(start + done)
    end = min(done + piece_size - at, count)
    visit(place, at, done, end)
    done = end
  }
}

// Holds every array's items. It provides itself, so a program needn't mention it.
pub port Shelves {
  // Returns a number that this shelf has never given before.
  internal next_serial(shelf: Int) -> Size

  // Adds a piece of zeros for an array, and returns its slot.
  internal add(shelf: Int, serial: Size, size: Size) -> u32
  internal remove(shelf: Int, slot: u32)
  internal has_piece_of(shelf: Int, serial: Size) -> Bool
  internal get(shelf: Int, slot: u32, at: Int) -> F64
  internal set(shelf: Int, slot: u32, at: Int, value: F64)
  internal read(shelf: Int, slot: u32, at: Int, edit into: [F64])
  internal append(shelf: Int, slot: u32, at: Int, count: Int, edit into: List<F64>)
  internal write(shelf: Int, slot: u32, at: Int, items: [F64])
}

default Shelves = List.filled_by(shelf_count, _ => Shelf {})

locked type Shelf {
  pieces: List<List<F64>> = [],
  // The serial of the array that each slot's piece is part of, unless the slot is free.
  owners: List<Size?> = [],
  free_slots: List<u32> = [],
  serials: Size = 0,
}

Shelf is Shelves {
  fn next_serial(edit self, _shelf: Int) -> Size {
    @serials += 1
    @serials
  }

  fn add(edit self, _shelf: Int, serial: Size, size: Size) -> u32 {
    slot = @free_slots.pop() else u32(@pieces.size)
    if slot == @pieces.size {
      @pieces.push([])
      @owners.push(none)
    }

    @owners[slot] = serial
    @pieces[slot] = List.filled(size, 0.0)
    slot
  }

  fn remove(edit self, _shelf: Int, slot: u32) {
    @pieces[slot] = []
    @owners[slot] = none
    @free_slots.push(slot)
  }

  fn has_piece_of(self, _shelf: Int, serial: Size) -> Bool { @owners.has(serial) }

  fn get(self, _shelf: Int, slot: u32, at: Int) -> F64 { @pieces[slot][at] }

  fn set(edit self, _shelf: Int, slot: u32, at: Int, value: F64) { @pieces[slot][at] = value }

  fn read(self, _shelf: Int, slot: u32, at: Int, edit into: [F64]) {
    into.copy_from(@pieces[slot][at..at + into.size])
  }

  fn append(self, _shelf: Int, slot: u32, at: Int, count: Int, edit into: List<F64>) {
    into.extend(@pieces[slot][at..at + count])
  }

  fn write(edit self, _shelf: Int, slot: u32, at: Int, items: [F64]) {
    @pieces[slot][at..at + items.size].copy_from(items)
  }
}
