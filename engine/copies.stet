// Each thread's own copies of whole arrays, which last for one run. A copy is taken out while a
// kernel reads it, so the kernel holds no lock. Later runs fill the same memory again.

import cores
import ./progress { Run }

// An array's items, as they were at some time in a run. `serial` says which array.
pub data ArrayCopy { run: Run, serial: Size, items: List<F64> }

// It provides itself, so a program needn't mention it.
pub port Copies {
  // Returns the thread's copy of an array, from this run if it has one. If there's none, it returns
  // another array's that's out of date and has the same size, if there's any. If a copy could be
  // used for another size, each would in time grow to the largest.
  take_out(thread: Int, run: Run, serial: Size, size: Size) -> ArrayCopy?
  put_back(thread: Int, take kept: ArrayCopy)

  // Says which arrays the thread has copies of.
  serials(thread: Int) -> List<Size>
  remove(thread: Int, serial: Size)
  clear(thread: Int)
}

default Copies = List.filled_by(cores.most_threads + 1, _ => Tray {})

locked type Tray { copies: List<ArrayCopy> = [] }

Tray is Copies {
  fn take_out(edit self, _thread: Int, run: Run, serial: Size, size: Size) -> ArrayCopy? {
    at = @copies.find_where(kept => kept.run == run and kept.serial == serial)
      else @copies.find_where(kept => kept.serial == serial)
      else @copies.find_where(kept => kept.run != run and kept.items.size == size)

    @copies.swap_remove(try at)
  }

  fn put_back(edit self, _thread: Int, take kept: ArrayCopy) { @copies.push(kept) }

  fn serials(self, _thread: Int) -> List<Size> { @copies.map(kept => kept.serial) }

  fn remove(edit self, _thread: Int, serial: Size) { @copies.retain(kept => kept.serial != serial) }

  fn clear(edit self, _thread: Int) { @copies = [] }
}
