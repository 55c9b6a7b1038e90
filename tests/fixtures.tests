// The kernels that several files of tests run, and the places where those write down what they did.

import tasks
import ../loops { Grain, Kernel, Loop, Span, Team }
import ./made_up { Patch, make_up_run }
import ./ranges { UpToSix }

// A mark for each position of a small range, which kernels add to.
pub locked port Marks = Slate { add, wipe }

pub data Slate { marks: List<u64> = List.filled(100, 0) }

fn Slate.add(edit self, at: Int, amount: u64) { @marks[at] = @marks[at] +% amount }

// Clears the slate, and returns its first marks. There mustn't be any after those.
fn Slate.wipe(edit self, size: Size) -> List<u64> {
  if @marks[size..].any(mark => mark != 0) { panic("a mark is outside the range") }
  first = copy @marks[..size]
  @marks.fill(0)
  first
}

pub locked port Spans = SpanList { add, take_sorted }

pub data SpanList { spans: List<Span> = [] }

fn SpanList.add(edit self, span: Span) { @spans.push(span) }

fn SpanList.take_sorted(edit self) -> List<Span> {
  @spans.take().sorted_by(span => (span.y, span.from))
}

// Expects some spans to have each x in `0..size` once, in order.
pub fn expect_spans_cover(spans: [Span], size: Int) {
  var next = 0
  for span in spans {
    expect span.from == next
    next = span.to
  }

  expect next == size
}

// Takes the spans of one run over `0..size`, and returns the thread that ran each index.
pub fn who_ran(size: Size) -> List<Int> {
  spans = Spans.take_sorted()
  expect_spans_cover(spans, size)
  spans.flat_map(span => List.filled(span.to - span.from, span.thread))
}

// Returns a loop over a grid whose corner is at (-3, 10).
pub fn new_grid<K: Kernel>(team: Team<K>, width: Int, height: Int, grain: Grain = 1) -> Loop {
  team.new_loop_2d(-3, width - 3, 10, 10 + height, grain)
}

pub fn position_in_grid(width: Int, x: Int, y: Int) -> Int { (y - 10) * width + x + 3 }

// Adds `weight` to the mark of each index, in a grid from `new_grid`. An index takes 9 ms if its
// position's bit is set in `dear`, and otherwise no time at all.
pub data Mark { width: Int, weight: u64 = 1, dear: u64 = 0 }

pub Mark is Kernel {
  Data = ()

  fn run(self, _data: (), span: Span) {
    if span.from >= span.to { panic("an empty span") }
    for x in span.from..span.to {
      position = position_in_grid(@width, x, span.y)
      if ((@dear >> position) & 1) == 1 { _ = tasks.sleep(9ms) }
      Marks.add(position, @weight)
    }
  }
}

pub fn first_marked(count: Int, weight: u64, size: Size) -> List<u64> {
  List.filled_by(size, i => if i < count { weight } else { 0 })
}

// Writes down its spans without going through them. All of one row matches, if that's given.
pub data Tile { matching_row: Int? }

pub Tile is Kernel {
  Data = ()

  fn run(self, _data: (), span: Span) {
    Spans.add(span)
    if span.y == @matching_row { span.stop_at_first(_ => true) }
  }
}

// Each index from `from` up to `to` takes `time`, and each of the rest takes `others`. It then
// writes down its span.
pub data Burst { from: Int = 0, to: Int = 0, time: Duration = 1ms, others: Duration = 0ms }

pub Burst is Kernel {
  Data = ()

  fn run(self, _data: (), span: Span) {
    dear = max(min(span.to, @to) - max(span.from, @from), 0)
    time = @time * dear + @others * (span.to - span.from - dear)
    if time > 0ms { _ = tasks.sleep(time) }
    Spans.add(span)
  }
}

// Returns how long a run takes, and expects it to run each index once.
pub fn time_burst(edit team: Team<Burst>, edit job: Loop, burst: Burst) -> Duration {
  start = Clock.monotonic()
  team.run(edit job, burst)
  took = Clock.monotonic() - start
  expect_spans_cover(Spans.take_sorted(), job.boundaries()[team.threads])
  took
}

// Some runs in which a few indexes took up to 30 us each, and the others up to 3 ns.
pub data Lesson { runs: UpToSix, from: u8, count: u8, scale: u8, others: u8 }

pub fn teach(edit job: Loop, lesson: Lesson) {
  from = Int(lesson.from) * job.plan.area.size / 256
  (nanos, others) = (1 << (Int(lesson.scale) % 16), Int(lesson.others) % 4)
  patch = Patch { from, to: from + Int(lesson.count), nanos, others }
  for _ in 0..lesson.runs { make_up_run(edit job, patch, :on_one_thread) }
}
