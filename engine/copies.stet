// Each thread's own copies of whole arrays, which last for one run. A copy is taken out while a
// kernel reads it, so the kernel holds no lock. Later runs fill the same memory again.

import cores
import ./progress { Run }

// An array's items, as they were at some time in a run. `serial` says which array.
pub data ArrayCopy { run: Run, serial: Size, items: List<F64> }

// It provides itself, so a program needn't mention it.
pub port Copies {
  // Returns the thread's copy of an array in this run. If there's none, it returns one that's out
  // of date, if there's any.
  take_out(thread: Int, run: Run, serial: Size) -> ArrayCopy?
  put_back(thread: Int, take kept: ArrayCopy)
  clear(thread: Int)
}

default Copies = List.filled_by(cores.most_threads + 1, _ => Tray {})

locked type Tray { copies: List<ArrayCopy> = [] }

Tray is Copies {
  fn take_out(edit self, _thread: Int, run: Run, serial: Size) -> ArrayCopy? {
    current = @copies.find_where(kept => kept.run == run and kept.serial == serial)
    @copies.swap_remove(try (current else @copies.find_where(kept => kept.run != run)))
  }

  fn put_back(edit self, _thread: Int, take kept: ArrayCopy) { @copies.push(kept) }

  fn clear(edit self, _thread: Int) { @copies = [] }
}
