// What each thread does in a run, whether it's the caller or a helper.

import ../kernels { Kernel, Span }
import ./board { Board, Plan }
import ./chunks { Stretch }

// Runs the thread's own region, and then helps with the others until nothing is left.
pub fn work<K: Kernel>(board: Board, plan: Plan, kernel: K, data: K.Data, thread: Int) {
  while board.take_chunk(plan, thread, :front) is some(chunk) {
    run_chunk(plan, kernel, data, thread, chunk)
  }

  while board.busiest(plan) is some(owner) {
    chunk = board.take_chunk(plan, owner, :back) else continue
    run_chunk(plan, kernel, data, thread, chunk)
  }
}

fn run_chunk<K: Kernel>(plan: Plan, kernel: K, data: K.Data, thread: Int, chunk: Stretch) {
  area = plan.area
  end = area.position_of(chunk.to)
  var position = area.position_of(chunk.from)
  var point = area.point_at(position)
  while position < end {
    size = min(area.width - (point.x - area.corner.x), end - position)
    kernel.run(data, Span { from: point.x, to: point.x + size, y: point.y, thread })
    position += size
    point.x = area.corner.x
    point.y += 1
  }
}
