import cores
import sim
import tasks
import ./engine/area { Point }
import ./engine/copies { count_copies }
import ./engine/progress { Run }
import ./engine/stops { StopView }
import ./engine/tempo { Tempo }
import ./kernels { Runner }

test "an array starts as zeros, and keeps what's written" {
  floats = Floats(3)
  floats.set(2, -1.5)
  expect floats.get(2) == -1.5 and floats.to_list() == [0.0, 0.0, -1.5]
}

test "an array may be empty" { expect Floats(0).to_list().size == 0 }

// A caller can name no other port that arrays use.
fn sum_of_scratch() -> F64 uses Shelves {
  scratch = Floats(3)
  scratch.write(0, [1.0, 2.0])
  scratch.set(2, scratch.get(1))
  scratch.to_list().sum()
}

test "a function that makes, uses and drops an array only has to list Shelves" {
  expect sum_of_scratch() == 5.0
}

test "several items can be moved at once" {
  floats = Floats(4)
  floats.write(1, [1.0, 2.0])
  var items = [9.0; 2]
  floats.read(2, edit items)
  expect items == [2.0, 0.0] and floats.to_list() == [0.0, 1.0, 2.0, 0.0]
}

type Overreach = get_past_end | get_before_start | set_past_end | write_past_end | fetch_backward

test "reaching outside an array panics" {
  sim.allow_panics(1)
  overreach = each(Overreach.all)
  floats = Floats(7)
  expect tasks.isolated(() => match overreach {
    :get_past_end => { _ = floats.get(7) }
    :get_before_start => { _ = floats.get(-1) }
    :set_past_end => floats.set(7, 1.0)
    :write_past_end => floats.write(6, [1.0, 2.0])
    :fetch_backward => { _ = floats.items(8, 7) }
  }) fails tasks.StopReport { .. }
}

test "a stretch may reach the very end of an array" {
  floats = Floats(7)
  floats.write(5, [1.0, 2.0])
  expect floats.items(4, 7) == [0.0, 1.0, 2.0] and floats.items(7, 7).is_empty()
}

test "an array that goes more than once round the shelves keeps its items, apart from another's" {
  size = (shelf_count + 2) * piece_size + 7
  (floats, other) = (Floats(size), Floats(size))
  items = List.filled_by(size, i => F64(i + 1))
  cut = each(0, 1000, shelf_count * piece_size)
  floats.write(cut, items[cut..])
  floats.write(0, items[..cut])
  expect floats.to_list() == items and other.to_list().all(item => item == 0.0)
}

test "threads can write neighboring items at once" {
  floats = Floats(piece_size + 2)
  simulate(only: [], () => cores.each(3, k => floats.write(piece_size - 4 + 2 * k, [F64(k); 2])))
  expect floats.to_list()[piece_size - 4..] == [0.0, 0.0, 1.0, 1.0, 2.0, 2.0]
}

test "a dropped array's slots are used by the next ones" {
  // In turn, these visit every shelf several times.
  for _ in 0..3 * shelf_count {
    floats = Floats(2 * piece_size)
    expect floats.pieces.all(piece => piece.slot == 0)
  }
}

type Change =
  | set(u32, F64)
  | write(u32, u16)
  | read(u32, u16)
  // Drops the array for a new one, which may get its slots.
  | renew(u16, Bool)

test "arrays that come and go hold what plain lists do" (changes: List<(Bool, Change)>) {
  var arrays = List.filled_by(2, _ => Floats(3000)), plain = List.filled(2, List.filled(3000, 0.0))
  for number, (which, change) in changes {
    edit floats = arrays[Int(which)]
    edit list = plain[Int(which)]
    match change {
      :set(place, value) => if list.size > 0 {
        at = Int(place) % list.size
        floats.set(at, value)
        list[at] = value
        expect floats.get(at).bits() == value.bits()
      }
      :write(place, count) => {
        at = Int(place) % (list.size + 1)
        items = List.filled_by(min(count, list.size - at), i => F64(number + i))
        floats.write(at, items)
        list[at..at + items.size].copy_from(items)
      }
      :read(place, count) => {
        at = Int(place) % (list.size + 1)
        var items = List.filled(min(count, list.size - at), -1.0)
        floats.read(at, edit items)
        expect is_same(items, list[at..at + items.size])
        expect is_same(floats.items(at, at + items.size), items)
      }
      :renew(size, is_long) => {
        floats = Floats(if is_long { 3 * Int(size) } else { size / 16 })
        list = List.filled(floats.size, 0.0)
      }
    }
  }

  for k, floats in arrays { expect is_same(floats.to_list(), plain[k]) }
}

fn is_same(a: [F64], b: [F64]) -> Bool { a.map(x => x.bits()) == b.map(x => x.bits()) }

fn span_in(run: Run, thread: Int = 0) -> Span {
  runner = Runner { run, thread, stop: StopView(), tempo: Tempo.for_chunk(0, 0, none) }
  Span.at(Point { x: 0, y: 0 }, 1, 0, runner)
}

test "a thread copies an array once in a run, and again in the next" {
  floats = Floats(1)
  (first, next) = (span_in(Run { number: 1 }), span_in(Run { number: 2 }))
  expect floats.view(first, all => all[0]) == 0.0
  floats.set(0, 7.0)
  expect floats.view(first, all => all[0]) == 0.0
  expect floats.view(next, all => all[0]) == 7.0
}

test "viewing small arrays beside a large one costs only one copy of the large one" {
  (large, small, tiny) = (Floats(100_000), Floats(8), Floats(2))
  bytes = sim.bytes_allocated(
    () => for number in 0..6 {
      span = span_in(Run { number })
      expect large.view(span, _ => small.view(span, _ => tiny.view(span, all => all.size))) == 2
    }
  )

  expect bytes < 2 * 8 * large.size
}

// Views the arrays that are picked, each inside the one before.
pub fn view_nested(arrays: [Floats], picked: [Int], span: Span) {
  k = picked.first() else return
  arrays[k].view(span, all => {
    view_nested(arrays, picked[1..], span)
    expect all.size == arrays[k].size and all[0] == arrays[k].get(0)
  })
}

test "in any order and for any number of runs, views take the memory of one copy of each array" (
  scales: [u8; 4],
  runs: [[u8; 3]; 8],
) {
  arrays = scales.map(scale => Floats(1 << (Int(scale) % 4 * 5)))
  var bytes = 0
  for number, choices in runs {
    for k, floats in arrays { floats.set(0, F64(4 * number + k)) }
    picked = Set.of(choices.map(choice => Int(choice) % 4)).keys()
    bytes += sim.bytes_allocated(() => view_nested(arrays, picked, span_in(Run { number })))
  }

  // The test runner allocates a little for each call of a port.
  expect bytes <= 8 * arrays.sum(floats => floats.size) + 100_000
}

// There are only a few sizes, so that arrays often have the same one.
type FewItems = Int where 1 <= it <= 12

type Use =
  // Makes and views some arrays of one size.
  | make(FewItems, FewItems)
  // Drops all but some of the oldest arrays.
  | keep(u8)
  | view([u8; 3])
  | next_run

// Takes away the caller's copies, and returns how many items they had.
fn count_copied_items() -> Int {
  var count = 0
  for size in 1..=12 { count += size * count_copies(0, size) }

  count
}

// Returns the most items that the arrays have had at once.
fn use_arrays(uses: [Use]) -> Int {
  var arrays = List<Floats>(), span = span_in(Run { number: 0 }), made = 0, most = 0
  for use in uses {
    match use {
      :make(count, size) => for _ in 0..count {
        made += 1
        arrays.push(Floats(size))
        arrays[arrays.size - 1].set(0, F64(made))
        view_nested(arrays, [arrays.size - 1], span)
      }
      :keep(count) => arrays.truncate(Int(count) % 4)
      :view(choices) => if arrays.size > 0 {
        view_nested(arrays, Set.of(choices.map(choice => Int(choice) % arrays.size)).keys(), span)
      }
      :next_run => span = span_in(Run { number: span.run.number + 1 })
    }

    most = max(most, arrays.sum(floats => floats.size))
  }

  most
}

test "however many arrays are dropped, views hold no more than the arrays ever did at once" (
  uses: List<Use>,
) {
  most = use_arrays(uses)
  expect count_copied_items() <= most
}

test "an array that's viewed in every run doesn't keep the copies of dropped ones of its size" {
  var uses: List<Use> = [:make(5, 10), :keep(1)]
  for _ in 0..5 { uses += [Use.next_run, :view([0; 3])] }
  _ = use_arrays(uses + [Use.make(1, 3)])
  expect count_copied_items() == 10 + 3
}

test "an empty array can be viewed" {
  expect Floats(0).view(span_in(Run { number: 0 }), all => all.size) == 0
}

test "a view of an array inside another of the same one makes no second copy" {
  (arrays, span) = ([Floats(100_000)], span_in(Run { number: 0 }))
  bytes = sim.bytes_allocated(() => view_nested(arrays, [0, 0, 0], span))
  expect bytes < 2 * 8 * 100_000
}

test "new arrays use the copies of dropped ones of their size" {
  var bytes = 0
  for number in 0..10 {
    arrays = List.filled_by(3, _ => Floats(50_000))
    bytes += sim.bytes_allocated(() => view_nested(arrays, [0, 1, 2], span_in(Run { number })))
  }

  expect bytes < 4 * 8 * 50_000
}

test "each thread that viewed a dropped array frees its copy" {
  threads = [0, 1, shelf_count, cores.most_threads]
  for size in [5, 6] {
    floats = Floats(size)
    for thread in threads {
      span = span_in(Run { number: 0 }, thread)
      expect floats.view(span, all => all.size) == size
    }
  }

  for thread in threads { expect count_copies(thread, 5) == 0 }
}
