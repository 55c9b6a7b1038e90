import cores

test "a ring is never missed, however it falls against a spin or a sleep" {
  rings = run_started.rings()
  spin = each(0us, 1us)
  simulate(only: [], () => cores.each(3, thread => {
    if thread == 0 {
      run_started.ring()
    } else {
      expect run_started.spin_past(rings, spin) or run_started.sleep_past(rings)
    }
  }))

  expect run_started.rings() == rings + 1
}

test "with no ring, a spin ends by itself and a sleep ends at a deadline" {
  rings = run_started.rings()
  of_thread(0).ring()
  expect not run_started.spin_past(rings, 1ms)
  expect not tasks.limit_waits(1s, () => run_started.sleep_past(rings))
}
