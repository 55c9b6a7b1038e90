import shared_memory

with SharedWords = shared_memory.FakeWords.new()

test "an array starts as zeros, and keeps what's written" {
  floats = Floats(3) else panic("no memory")
  floats.set(2, -1.5)
  expect floats.get(2) == -1.5 and floats.to_list() == [0.0, 0.0, -1.5]
}

test "an array may be empty" { expect Floats(0)?.to_list().size == 0 }
