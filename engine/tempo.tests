// Returns the tempo of a thread that has run some indexes, if those below a position took no time.
pub fn after_free_tests(ran: Count, position: Count) -> Tempo {
  lap = Lap { from: 0, start: FineClock.nanos() }
  Tempo { ran, lap: lap.next(position) }
}

test "a thread that jumps times its tests afresh, but still counts what it has run" {
  left_off = LeftOff { position: 100, tempo: after_free_tests(3200, 100) }
  var going_on = Tempo.for_chunk(100, 0, left_off), jumping = Tempo.for_chunk(500, 0, left_off)
  expect going_on.take_batch(100, 5000) == 101
  expect jumping.take_batch(500, 5000) == 1 and jumping.ran == 3201
}
