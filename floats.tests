import shared_memory

with SharedWords = shared_memory.FakeWords.new()

test "an array starts as zeros, and keeps what's written" {
  floats = Floats(3) else panic("no memory")
  floats.set(2, -1.5)
  expect floats.get(2) == -1.5 and floats.to_list() == [0.0, 0.0, -1.5]
}

test "an array may be empty" { expect Floats(0)?.to_list().size == 0 }

test "several items can be moved at once" {
  floats = Floats(4) else panic("no memory")
  floats.write(1, [1.0, 2.0])
  var items = [9.0; 2]
  floats.read(2, edit items)
  expect items == [2.0, 0.0] and floats.to_list() == [0.0, 1.0, 2.0, 0.0]
}
