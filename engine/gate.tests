import cores
import shared_memory { SharedWords }

with SharedWords = shared_memory.FakeWords.new()

locked port Helpers = cores.Crew<Int>

fn with_two_helpers(gate: Gate, work: concurrent fn(Int), body: concurrent fn()) {
  with Helpers = cores.Crew<Int>.new() {
    cores.with_threads(
      Helpers,
      () => {
        if not (Helpers.start(1) and Helpers.start(2)) { panic("no thread") }
        body()
        gate.dismiss()
      },
      helper => gate.serve(helper, () => work(helper)),
    )
  }
}

fn new_gate(spin: Duration) -> Gate { Gate(3, 1, spin) else panic("no memory") }

// A helper's work is to add the notice to its desk.
fn add_notice(gate: Gate, helper: Int) {
  _ = gate.words.add(gate.desk_at(helper), gate.words.get(notice_at))
}

test "a helper works once in a run that it took part in, and at no other time" {
  gate = new_gate(each(0us, 1us))
  simulate(
    only: [],
    () => with_two_helpers(
      gate,
      helper => add_notice(gate, helper),
      () => {
        for number in 1..=4 {
          run = u64(number)
          gate.words.set_soon(notice_at, run)
          gate.open(run)
          if number == 3 { _ = tasks.sleep(1ms) }
          gate.close(run)
          gate.words.set_soon(notice_at, 100)
          for helper in 1..3 {
            expect gate.words.swap(gate.desk_at(helper), 0)
              == if gate.took_part(helper, run) { run } else { 0 }
          }
        }
      },
    ),
  )

  expect gate.words.get(gate.desk_at(1)) == 0 and gate.words.get(gate.desk_at(2)) == 0
}

test "sleeping helpers are woken, and even a canceled caller waits for them" {
  gate = new_gate(0us)
  gate.words.set(notice_at, 7)
  simulate(
    only: [],
    () => with_two_helpers(
      gate,
      helper => {
        _ = tasks.sleep(1h)
        add_notice(gate, helper)
      },
      () => {
        _ = tasks.sleep(1m)
        gate.open(1)
        _ = tasks.sleep(1m)
        tasks.limit_waits(each(1s, forever), () => gate.close(1))
        expect gate.words.get(gate.desk_at(1)) == 7 and gate.words.get(gate.desk_at(2)) == 7
      },
    ),
  )
}

test "a run ends without helpers that never come" {
  gate = new_gate(1us)
  gate.open(1)
  gate.close(1)
  expect not gate.took_part(1, 1) and not gate.took_part(2, 1)
}
