// Each thread's own copies of whole arrays, which last for one run. A kernel reads a counted
// pointer to one, so it holds no lock. Later runs fill the same memory again.

import cores
import ./progress { Run }

// An array's items, as they were at some time in a run. `serial` says which array.
pub data ArrayCopy { run: Run, serial: Size, items: Frozen<List<F64>> }

// No two arrays have the same serial, even if one has been dropped.
pub data ArrayId { serial: Size, size: Size }

// It provides itself, so a program needn't mention it.
pub port Copies {
  // Returns the thread's copy of an array. If there's none, it returns another array's that's out
  // of date and has the same size, if there's any. If a copy could be used for another size, each
  // would in time grow to the largest. One that's out of date is taken out, to be filled again.
  find(thread: Int, run: Run, serial: Size, size: Size) -> ArrayCopy?

  // Returns true if it's the thread's first copy of that array.
  keep(thread: Int, take filled: ArrayCopy) -> Bool

  // Notes that an array is gone. Its copy stays until `free_dropped`.
  note_dropped(thread: Int, array: ArrayId)
  free_dropped(thread: Int)
  clear(thread: Int)
}

default Copies = List.filled_by(cores.most_threads + 1, _ => Tray {})

locked type Tray {
  // By size.
  bins: Map<Size, Bin> = Map(),
  // The serials of the arrays that the thread has copied, until it's told that they're gone.
  copied: Set<Size> = Set(),
  // The size of each dropped array that still has a copy here, by its serial.
  dropped: Map<Size, Size> = Map(),
  // This keeps neighboring trays off each other's cache lines.
  padding: [Int; 8] = [0; 8],
}

// Copies of one size, by serial. The first `passed` have been found to be in use in `run`.
type Bin { copies: Map<Size, ArrayCopy> = Map(), run: Run, passed: Size = 0 }

Tray is Copies {
  fn find(edit self, _thread: Int, run: Run, serial: Size, size: Size) -> ArrayCopy? {
    edit bin = try @bins.get(size)
    at = try (bin.copies.position(serial) else bin.find_out_of_date(run))
    if bin.copies.value_at(at).run == run { return bin.copies.value_at(at) }

    owner: Size = bin.copies.key_at(at)
    @dropped.swap_remove(owner)
    bin.copies.swap_remove(owner)
  }

  fn keep(edit self, _thread: Int, take filled: ArrayCopy) -> Bool {
    serial = filled.serial
    edit bin = @bins.get_or_insert(filled.items.size, Bin { run: filled.run })
    bin.copies[serial] = filled
    @copied.add(serial)
  }

  fn note_dropped(edit self, _thread: Int, array: ArrayId) {
    @copied.swap_remove(array.serial)
    if @bins.get(array.size) is some(bin) and bin.copies.has(array.serial) {
      @dropped[array.serial] = array.size
    }
  }

  fn free_dropped(edit self, _thread: Int) {
    while not @dropped.is_empty() {
      (serial, size) = (@dropped.key_at(0), @dropped.value_at(0))
      @dropped.swap_remove(serial)
      @bins[size].copies.swap_remove(serial)
      if @bins[size].copies.is_empty() { @bins.swap_remove(size) }
    }
  }

  fn clear(edit self, _thread: Int) { self = Tray {} }
}

// Goes on from where it last got to, so that it passes each copy at most once in a run.
fn Bin.find_out_of_date(edit self, run: Run) -> Int? {
  if @run != run { (@run, @passed) = (run, 0) }
  while @passed < @copies.size {
    if @copies.value_at(@passed).run != run { return @passed }
    @passed += 1
  }

  none
}
