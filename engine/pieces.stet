// The items of every array, in pieces. Those are kept on shelves, each of which has its own lock.

// With more than this, two shelves may share a lock.
pub const shelf_count = 128

// Where a piece is kept.
pub data Address { shelf: u32, slot: u32 }

pub port Pieces {
  // Returns a number that this shelf has never given before.
  next_serial(shelf: Int) -> Size

  // Adds a piece of zeros for an array, and returns its slot.
  add(shelf: Int, size: Size) -> u32
  add_viewer(shelf: Int, slot: u32, thread: Int)

  // Frees a slot, and returns its viewers.
  remove(shelf: Int, slot: u32) -> List<Int>

  get(shelf: Int, slot: u32, at: Int) -> F64
  set(shelf: Int, slot: u32, at: Int, value: F64)
  read(shelf: Int, slot: u32, at: Int, edit into: [F64])
  append(shelf: Int, slot: u32, at: Int, count: Int, edit into: List<F64>)
  write(shelf: Int, slot: u32, at: Int, items: [F64])
}

default Pieces = List.filled_by(shelf_count, _ => Shelf {})

locked type Shelf {
  pieces: List<List<F64>> = [],
  // For each slot with an array's first piece, the threads that have copied that array.
  viewers: List<List<Int>> = [],
  free_slots: List<u32> = [],
  serials: Size = 0,
}

Shelf is Pieces {
  fn next_serial(edit self, _shelf: Int) -> Size {
    @serials += 1
    @serials
  }

  fn add(edit self, _shelf: Int, size: Size) -> u32 {
    slot = @free_slots.pop() else u32(@pieces.size)
    if slot == @pieces.size {
      @pieces.push([])
      @viewers.push([])
    }

    @pieces[slot] = List.filled(size, 0.0)
    slot
  }

  fn add_viewer(edit self, _shelf: Int, slot: u32, thread: Int) {
    _ = @viewers[slot].push_unique(thread)
  }

  fn remove(edit self, _shelf: Int, slot: u32) -> List<Int> {
    @pieces[slot] = []
    @free_slots.push(slot)
    @viewers[slot].take()
  }

  fn get(self, _shelf: Int, slot: u32, at: Int) -> F64 { @pieces[slot][at] }

  fn set(edit self, _shelf: Int, slot: u32, at: Int, value: F64) { @pieces[slot][at] = value }

  fn read(self, _shelf: Int, slot: u32, at: Int, edit into: [F64]) {
    into.copy_from(@pieces[slot][at..at + into.size])
  }

  fn append(self, _shelf: Int, slot: u32, at: Int, count: Int, edit into: List<F64>) {
    into.extend(@pieces[slot][at..at + count])
  }

  fn write(edit self, _shelf: Int, slot: u32, at: Int, items: [F64]) {
    @pieces[slot][at..at + items.size].copy_from(items)
  }
}
