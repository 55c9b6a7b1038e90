import cores

test "an array starts as zeros, and keeps what's written" {
  floats = Floats(3)
  floats.set(2, -1.5)
  expect floats.get(2) == -1.5 and floats.to_list() == [0.0, 0.0, -1.5]
}

test "an array may be empty" { expect Floats(0).to_list().size == 0 }

test "several items can be moved at once" {
  floats = Floats(4)
  floats.write(1, [1.0, 2.0])
  var items = [9.0; 2]
  floats.read(2, edit items)
  expect items == [2.0, 0.0] and floats.to_list() == [0.0, 1.0, 2.0, 0.0]
}

test "an array that goes more than once round the shelves keeps its items, apart from another's" {
  size = (shelf_count + 2) * block_size + 7
  (floats, other) = (Floats(size), Floats(size))
  items = List.filled_by(size, i => F64(i + 1))
  cut = each(0, 1000, shelf_count * block_size)
  floats.write(cut, items[cut..])
  floats.write(0, items[..cut])
  expect floats.to_list() == items and other.to_list().all(item => item == 0.0)
}

test "threads can write neighboring items at once" {
  floats = Floats(block_size + 2)
  simulate(only: [], () => cores.each(3, k => floats.write(block_size - 4 + 2 * k, [F64(k); 2])))
  expect floats.to_list()[block_size - 4..] == [0.0, 0.0, 1.0, 1.0, 2.0, 2.0]
}
