// What each thread does in a run, whether it's the caller or a helper.

import clock { FineClock }
import ../kernels { Kernel, Span }
import ./area { Count }
import ./board { Board, Plan, Tally, Work }
import ./chunks { Stretch }

// One thread's part in one run.
pub data Worker { board: read Board, plan: read Plan, thread: Int, is_recording: Bool }

// Runs the thread's own region, and then helps with the others until nothing is left.
pub fn Worker.work<K: Kernel>(self, kernel: K, data: K.Data) {
  var tally = Tally {}
  while @board.take_chunk(@plan, @thread, :front) is some(chunk) {
    @time_chunk(kernel, data, chunk, edit tally.own)
  }

  while @board.busiest(@plan) is some(owner) {
    chunk = @board.take_chunk(@plan, owner, :back) else continue
    @time_chunk(kernel, data, chunk, edit tally.taken)
  }

  @board.post_tally(@thread, tally)
}

// Runs a chunk, and adds it to `done`.
fn Worker.time_chunk<K: Kernel>(self, kernel: K, data: K.Data, chunk: Stretch, edit done: Work) {
  (from, to) = (@plan.area.position_of(chunk.from), @plan.area.position_of(chunk.to))
  start = FineClock.nanos()
  @run_rows(kernel, data, from, to)
  nanos = FineClock.nanos() - start
  if @is_recording {
    @board.add_cell_time(@plan.profile.cell_of(chunk.from), nanos)
  }

  done.chunks += 1
  done.indexes += to - from
  done.nanos += nanos
}

fn Worker.run_rows<K: Kernel>(self, kernel: K, data: K.Data, start: Count, end: Count) {
  area = @plan.area
  var position = start
  var point = area.point_at(position)
  while position < min(end, @board.stop_position()) {
    size = min(area.width - (point.x - area.corner.x), end - position)
    kernel.run(data, Span.at(@board, position, point, size, @thread))
    position += size
    point.x = area.corner.x
    point.y += 1
  }
}
