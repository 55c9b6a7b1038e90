import cores

test "a ring is never missed, however it falls against a spin or a sleep" {
  rings = run_started.rings()
  spin = each(0us, 1us)
  simulate(only: [], () => cores.each(3, thread => {
    if thread == 0 {
      run_started.ring()
    } else {
      if not run_started.spin_past(rings, spin) { run_started.sleep_past(rings) }
      expect run_started.rings() == rings + 1
    }
  }))

  expect run_started.rings() == rings + 1
}

test "with no ring, a spin ends by itself" {
  rings = run_started.rings()
  of_thread(0).ring()
  expect not run_started.spin_past(rings, 1ms)
}

test "a sleep lasts until the ring, even past a deadline" {
  (rings, start) = (run_started.rings(), Clock.monotonic())
  cores.each(2, thread => {
    if thread == 0 {
      _ = tasks.sleep(1h)
      run_started.ring()
    } else {
      tasks.limit_waits(1s, () => run_started.sleep_past(rings))
      expect Clock.monotonic() - start >= 1h
    }
  })
}

test "rings are kept after their thread has ended" {
  rings = of_thread(1).rings()
  cores.each(2, thread => if thread == 1 { of_thread(1).ring(5) })
  expect of_thread(1).rings() == rings + 5
}

// Ticks each time that it's read, as a real clock does.
type Ticking { now: Int = 0 }

Ticking is FineClock {
  fn nanos(edit self) -> Int {
    @now += 100
    @now
  }
}

test "a spin lasts as long as it's told to" with FineClock = Ticking {} {
  expect not run_started.spin_past(run_started.rings(), 50us)
  expect 50_000 <= FineClock.now <= 50_200
}
