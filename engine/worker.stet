// What each thread does in a run, whether it's the caller or a helper.

import clock { FineClock }
import ../kernels { Kernel, Span }
import ./board { Board, Plan, Tally }
import ./chunks { Stretch }

// One thread's part in one run.
pub data Worker { board: read Board, plan: read Plan, thread: Int, is_recording: Bool }

// Runs the thread's own region, and then helps with the others until nothing is left.
pub fn Worker.work<K: Kernel>(self, kernel: K, data: K.Data) {
  var tally = Tally {}
  while @board.take_chunk(@plan, @thread, :front) is some(chunk) {
    tally.nanos += @time_chunk(kernel, data, chunk)
  }

  while @board.busiest(@plan) is some(owner) {
    chunk = @board.take_chunk(@plan, owner, :back) else continue
    tally.nanos += @time_chunk(kernel, data, chunk)
  }

  @board.post_tally(@thread, tally)
}

// Runs a chunk, and returns how many nanoseconds that took.
fn Worker.time_chunk<K: Kernel>(self, kernel: K, data: K.Data, chunk: Stretch) -> Int {
  start = FineClock.nanos()
  @run_chunk(kernel, data, chunk)
  nanos = FineClock.nanos() - start
  if @is_recording {
    @board.add_cell_time(@plan.profile.cell_of(chunk.from), nanos)
  }

  nanos
}

fn Worker.run_chunk<K: Kernel>(self, kernel: K, data: K.Data, chunk: Stretch) {
  area = @plan.area
  end = area.position_of(chunk.to)
  var position = area.position_of(chunk.from)
  var point = area.point_at(position)
  while position < min(end, @board.stop_position()) {
    size = min(area.width - (point.x - area.corner.x), end - position)
    kernel.run(data, Span.at(@board, position, point, size, @thread))
    position += size
    point.x = area.corner.x
    point.y += 1
  }
}
