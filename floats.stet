// An array that kernels can write. The module loops has its name too.
//
// An array is cut into *pieces*, which are dealt out to *shelves*, each with its own lock.
// Neighboring pieces are on different shelves, so threads that keep to their own regions seldom
// want the same one.

pub module

import ./engine/copies { ArrayId, Copies, Items, copy_of }
import ./engine/pieces { Address, Pieces, shelf_count }
import ./kernels { Span }

const piece_size = 1024

// Numbers that all of a team's threads can read and write. What one run writes is there for the
// caller and for the next run. Within a run, don't read an item that another index writes, since
// that may or may not have run yet.
pub unique type Floats { pub readonly size: Size, pieces: List<Address>, serial: Size }
  cleanup free(pieces, serial, size)

fn free(pieces: [Address], serial: Size, size: Size) {
  Shelves.free(ArrayId { serial, size }, pieces)
}

// Returns an array of zeros.
pub fn Floats.new(size: Size) -> Floats uses Shelves {
  serial = Shelves.next_serial()
  count = size.ceil_div(piece_size)
  pieces = List.filled_by(count, k => {
    shelf = (first_shelf(serial) + k * max(shelf_count / count, 1)) % shelf_count
    Shelves.add(shelf, min(piece_size, size - k * piece_size))
  })

  Floats { size, pieces, serial }
}

// Where there's room, arrays that are made together get different shelves, since a kernel is likely
// to read one while it writes another.
fn first_shelf(serial: Size) -> Int { serial % shelf_count }

// Fills `into` with the items from `start` on.
pub fn Floats.read(self, start: Int, edit into: [F64]) uses Shelves {
  require 0 <= start <= @size - into.size

  @each_piece(start, into.size, (piece, at, from, to) => {
    Shelves.read(piece, at, edit into[from..to])
  })
}

// Stores `items` from `start` on.
pub fn Floats.write(self, start: Int, items: [F64]) uses Shelves {
  require 0 <= start <= @size - items.size

  @each_piece(start, items.size, (piece, at, from, to) => {
    Shelves.write(piece, at, items[from..to])
  })
}

// This and `set` take a lock for each item, so a cheap kernel should use `items`, `view` and
// `write`.
pub fn Floats.get(self, index: Int) -> F64 uses Shelves {
  require 0 <= index < @size

  (piece, at) = @locate(index)
  Shelves.get(piece, at)
}

pub fn Floats.set(self, index: Int, value: F64) uses Shelves {
  require 0 <= index < @size

  (piece, at) = @locate(index)
  Shelves.set(piece, at, value)
}

// Returns the items from `from` up to `to`. It's quicker than a `read` into a new list of zeros.
pub fn Floats.items(self, from: Int, to: Int) -> List<F64> uses Shelves {
  require 0 <= from <= to <= @size

  var items = List<F64>()
  @append_to(edit items, from, to)
  items
}

pub fn Floats.to_list(self) -> List<F64> uses Shelves { @items(0, @size) }

// Calls `look` with all of the items, for a kernel that reads them in scattered order. Each thread
// copies the array once in a run, so `look` may not see what the same run writes, even on the same
// thread. The memory is kept for later runs. Once the array has been dropped, the thread uses that
// memory again or frees it before it takes any more.
pub inline fn Floats.view<R: Owned>(self, span: Span, look: fn([F64]) -> R) -> R
    uses Copies, Shelves {
  items = @copy_for(span)
  look(items.value)
}

fn Floats.copy_for(self, span: Span) -> Items {
  first = @pieces.first() else return Frozen.of(List<F64>())
  copy_of(
    ArrayId { serial: @serial, size: @size },
    span.thread,
    span.run,
    watch: () => Shelves.add_viewer(first, span.thread),
    fill: (edit items) => @append_to(edit items, 0, @size),
  )
}

fn Floats.append_to(self, edit items: List<F64>, from: Int, to: Int) {
  items.reserve(to - from)
  @each_piece(from, to - from, (piece, at, start, end) => {
    Shelves.append(piece, at, end - start, edit items)
  })
}

// Returns an item's piece, and how far into that it is.
inline fn Floats.locate(self, index: Size) -> (Address, Int) {
  (@pieces[index / piece_size], index % piece_size)
}

// Cuts `count` items at the edges of pieces. `visit` gets each part's piece, how far into that it
// is, and where it starts and ends among those items.
inline fn Floats.each_piece(self, start: Int, count: Int, visit: fn(Address, Int, Int, Int)) {
  var done = 0
  while done < count {
    (piece, at) = @locate(start + done)
    end = min(done + piece_size - at, count)
    visit(piece, at, done, end)
    done = end
  }
}

// This is the one port that a caller's `uses` list has to name in order to make, use and drop
// arrays. Dropping one also reaches `Copies`, which a caller can't name, so a provider stands in
// front of both that and `Pieces`. It provides itself, so a program needn't mention it otherwise.
pub port Shelves {
  internal next_serial() -> Size
  internal add(shelf: Int, size: Size) -> Address
  internal add_viewer(piece: Address, thread: Int)
  internal free(array: ArrayId, pieces: [Address])

  internal get(piece: Address, at: Int) -> F64
  internal set(piece: Address, at: Int, value: F64)
  internal read(piece: Address, at: Int, edit into: [F64])
  internal append(piece: Address, at: Int, count: Int, edit into: List<F64>)
  internal write(piece: Address, at: Int, items: [F64])
}

default Shelves = Storeroom {}

type Storeroom {}

Storeroom is Shelves {
  fn next_serial(self) -> Size { Pieces.next_serial(0) }

  fn add(self, shelf: Int, size: Size) -> Address {
    Address { shelf: u32(shelf), slot: Pieces.add(shelf, size) }
  }

  fn add_viewer(self, piece: Address, thread: Int) {
    Pieces.add_viewer(piece.shelf, piece.slot, thread)
  }

  fn free(self, array: ArrayId, pieces: [Address]) {
    for piece in pieces {
      for thread in Pieces.remove(piece.shelf, piece.slot) { Copies.note_dropped(thread, array) }
    }
  }

  fn get(self, piece: Address, at: Int) -> F64 { Pieces.get(piece.shelf, piece.slot, at) }

  fn set(self, piece: Address, at: Int, value: F64) {
    Pieces.set(piece.shelf, piece.slot, at, value)
  }

  fn read(self, piece: Address, at: Int, edit into: [F64]) {
    Pieces.read(piece.shelf, piece.slot, at, edit into)
  }

  fn append(self, piece: Address, at: Int, count: Int, edit into: List<F64>) {
    Pieces.append(piece.shelf, piece.slot, at, count, edit into)
  }

  fn write(self, piece: Address, at: Int, items: [F64]) {
    Pieces.write(piece.shelf, piece.slot, at, items)
  }
}
