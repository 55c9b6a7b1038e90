// Each thread's own copies of whole arrays, which is what a view shows. A kernel reads a counted
// pointer to one, so it holds no lock. This is a copy's life:
// 1. It's filled at the thread's first view of an array in a run, and is current for that run.
// 2. After that it's *spare*, and a later run fills it again, from the same array or another of the
//    same size. If it could be used for another size, each would in time grow to the largest.
// 3. Once its array has been dropped, it's freed before the thread takes any more memory. Till then
//    it's still spare, so scratch arrays of a steady size allocate nothing.
// 4. Any that are left are freed when the team ends.

import cores
import ./progress { Run }

// No two arrays have the same serial, even if one has been dropped.
pub data ArrayId { serial: Size, size: Size }

pub type Items = Frozen<List<F64>>

// Returns a thread's copy of an array for a run. `watch` has to see that `note_dropped` will be
// called for the two, and `fill` has to append the array's items to an empty list.
pub inline fn copy_of(
  array: ArrayId,
  thread: Int,
  run: Run,
  watch: fn(),
  fill: fn(edit List<F64>),
) -> Items {
  refill = match take Copies.check_out(thread, run, array) {
    :current(items) => return items
    :refill(refill) => refill
  }

  if refill.is_first { watch() }
  if refill.spare is none { Copies.free_dropped(thread) }

  var items = if take refill.spare is some(spare) { spare.into_owned() } else { List<F64>() }
  items.clear()
  fill(edit items)
  filled = Frozen.of(items)
  Copies.keep(thread, run, array, filled)
  filled
}

// A thread either has an array's copy for this run, or has to fill one.
pub type Offer = current(Items) | refill(Refill)

pub data Refill {
  // Memory of the right size, which the thread has given up. Its items may be any array's.
  spare: Items?,
  // Whether the thread has never copied this array before.
  is_first: Bool,
}

// It provides itself, so a program needn't mention it.
pub port Copies {
  check_out(thread: Int, run: Run, array: ArrayId) -> Offer
  keep(thread: Int, run: Run, array: ArrayId, take items: Items)
  note_dropped(thread: Int, array: ArrayId)
  free_dropped(thread: Int)
  free_all(thread: Int)
}

default Copies = List.filled_by(cores.most_threads + 1, _ => ThreadCopies {})

locked type ThreadCopies {
  // By size.
  bins: Map<Size, Bin> = Map(),
  // The serials of the arrays that the thread has copied, until they're dropped.
  watched: Set<Size> = Set(),
  // The size of each dropped array that still has a copy here, by its serial.
  dropped: Map<Size, Size> = Map(),
  // This keeps neighboring threads off each other's cache lines.
  padding: [Int; 8] = [0; 8],
}

// Copies of one size, by their array's serial. The first `passed` are known to be current in `run`.
type Bin { copies: Map<Size, ArrayCopy> = Map(), run: Run, passed: Size = 0 }

// An array's items, as they were at some time in a run.
data ArrayCopy { run: Run, items: Items }

ThreadCopies is Copies {
  fn check_out(edit self, _thread: Int, run: Run, array: ArrayId) -> Offer {
    var spare: Items? = none
    if edit @bins.get(array.size) is some(bin) and bin.own_or_spare(array, run) is some(at) {
      if bin.copies.value_at(at).run == run { return :current(bin.copies.value_at(at).items) }

      serial: Size = bin.copies.key_at(at)
      @dropped.swap_remove(serial)
      if take bin.copies.swap_remove(serial) is some(old_copy) { spare = take old_copy.items }
    }

    :refill(Refill { spare, is_first: @watched.add(array.serial) })
  }

  fn keep(edit self, _thread: Int, run: Run, array: ArrayId, take items: Items) {
    edit bin = @bins.get_or_insert(array.size, Bin { run })
    bin.copies[array.serial] = ArrayCopy { run, items }
  }

  fn note_dropped(edit self, _thread: Int, array: ArrayId) {
    @watched.swap_remove(array.serial)
    if @bins.get(array.size) is some(bin) and bin.copies.has(array.serial) {
      @dropped[array.serial] = array.size
    }
  }

  fn free_dropped(edit self, _thread: Int) {
    while not @dropped.is_empty() {
      (serial, size) = (@dropped.key_at(0), @dropped.value_at(0))
      @dropped.swap_remove(serial)
      @bins[size].copies.swap_remove(serial)
      if @bins[size].copies.is_empty() { @bins.swap_remove(size) }
    }
  }

  fn free_all(edit self, _thread: Int) { self = ThreadCopies {} }
}

// Returns where an array's own copy is, or else a spare one. If another's came first, an array
// that's viewed in every run would in turn take over all the copies of its size, and none would be
// freed.
fn Bin.own_or_spare(edit self, array: ArrayId, run: Run) -> Int? {
  @copies.position(array.serial) else @find_spare(run)
}

// Goes on from where it last got to, so that it passes each copy at most once in a run.
fn Bin.find_spare(edit self, run: Run) -> Int? {
  if @run != run { (@run, @passed) = (run, 0) }
  while @passed < @copies.size {
    if @copies.value_at(@passed).run != run { return @passed }
    @passed += 1
  }

  none
}
