import shared_memory

with SharedWords = shared_memory.FakeWords.new()

type Percent = Int where 0 <= it <= 100
data Signed { a: Int, b: i32, c: i16, d: i8 }
data Unsigned { a: u64, b: u32, c: u16, d: u8 }

type Sample =
  | nothing
  | signed(Signed)
  | unsigned(Unsigned, Bool)
  | nested([(Percent, Int?); 3])
  | time(Duration)

// The words are only as many as the type asks for, so a value that takes more panics.
fn round_trip<T: Packed>(value: T) -> T {
  words = shared_memory.new_words(T.most_words()) else panic("no memory")
  var written = 0, read = 0
  value.pack(words, edit written)
  copied = T.unpack(words, edit read)
  if read != written { panic("wrote {written} words and read {read}") }
  copied
}

test "a value is unpacked as it was packed" (sample: Sample) { expect round_trip(sample) == sample }

test "a float keeps every bit" {
  x = each(-0.0, 0.1, F64.infinity(), 0.0 / 0.0)
  expect round_trip(x).bits() == x.bits()
  expect round_trip(F32(x)).bits() == F32(x).bits()
}

expect size_of<Sample>() == 1 + 3 * 3
