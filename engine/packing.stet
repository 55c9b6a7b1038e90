// Copies a small value from one thread to others through atomic words. Unlike a lock, that lets any
// number of threads read it at once without writing to a cache line that they share.

import arrays
import shared_memory { SharedWords, Words }
import type_parts { Array }

// Numbers, Bools and Durations are Packed. So are arrays, tuples, optionals, variants and `data`
// records of those, with nothing to declare.
pub trait Packed: Plain reads, builds {
  // No value of the type takes more words than this.
  most_words() -> Int uses nothing

  // These two move `at` past the value.
  concurrent pack(self, words: Words, edit at: Int)
  concurrent unpack(words: Words, edit at: Int) -> Self

  else "A kernel is copied to every thread on every run, so it can hold only small, plain values. Keep lists and texts in its Data."
}

pub fn size_of<T: Packed>() -> Int { T.most_words() }

pub fn write<T: Packed>(words: Words, start: Int, value: T) {
  var at = start
  value.pack(words, edit at)
}

pub fn read<T: Packed>(words: Words, start: Int) -> T {
  var at = start
  T.unpack(words, edit at)
}

fn put(words: Words, edit at: Int, word: u64) {
  words.set_soon(at, word)
  at += 1
}

fn next(words: Words, edit at: Int) -> u64 {
  at += 1
  words.get(at - 1)
}

// A type whose values fit in one word.
trait Word: Plain {
  to_word(self) -> u64 uses nothing
  from_word(word: u64) -> Self uses nothing
}

every Word is Packed {
  fn most_words() -> Int { 1 }
  fn pack(self, words: Words, edit at: Int) { put(words, edit at, @to_word()) }
  fn unpack(words: Words, edit at: Int) -> Self { Self.from_word(next(words, edit at)) }
}

every record of Packed is Packed {
  fn most_words() -> Int {
    var total = 0
    for _<F> in Self { total += F.most_words() }
    total
  }

  fn pack(self, words: Words, edit at: Int) {
    for part in Self { self[part].pack(words, edit at) }
  }

  fn unpack(words: Words, edit at: Int) -> Self {
    Self { for _<F> => F.unpack(words, edit at) } catch _ { not_as_packed() }
  }
}

every wrapper of Packed is Packed {
  fn most_words() -> Int {
    var total = 0
    for _<F> in Self { total += F.most_words() }
    total
  }

  fn pack(self, words: Words, edit at: Int) {
    for part in Self { self[part].pack(words, edit at) }
  }

  fn unpack(words: Words, edit at: Int) -> Self {
    Self { for _<F> => F.unpack(words, edit at) } catch _ { not_as_packed() }
  }
}

every variant of Packed is Packed {
  fn most_words() -> Int {
    var most = 0
    for case in Self {
      var total = 1
      for _<F> in case { total += F.most_words() }
      most = max(most, total)
    }

    most
  }

  fn pack(self, words: Words, edit at: Int) {
    match self {
      for case(values) => {
        put(words, edit at, u64(case.index))
        for part in case { values[part].pack(words, edit at) }
      }
    }
  }

  fn unpack(words: Words, edit at: Int) -> Self {
    match Int(next(words, edit at)) {
      for case in Self => case { for _<F> => F.unpack(words, edit at) }
      else => not_as_packed()
    }
  }
}

Array<T: Packed, n> is Packed {
  fn most_words() -> Int { n * T.most_words() }

  fn pack(self, words: Words, edit at: Int) {
    for item in self { item.pack(words, edit at) }
  }

  fn unpack(words: Words, edit at: Int) -> [T; n] {
    arrays.map([0; n], _ => T.unpack(words, edit at))
  }
}

fn not_as_packed() -> never { panic("a value's words changed while it was being read") }

Int is Word {
  fn to_word(self) -> u64 { u64.wrap(self) }
  fn from_word(word: u64) -> Int { Int.wrap(word) }
}

i32 is Word {
  fn to_word(self) -> u64 { u64.wrap(self) }
  fn from_word(word: u64) -> i32 { i32.wrap(word) }
}

i16 is Word {
  fn to_word(self) -> u64 { u64.wrap(self) }
  fn from_word(word: u64) -> i16 { i16.wrap(word) }
}

i8 is Word {
  fn to_word(self) -> u64 { u64.wrap(self) }
  fn from_word(word: u64) -> i8 { i8.wrap(word) }
}

u64 is Word {
  fn to_word(self) -> u64 { self }
  fn from_word(word: u64) -> u64 { word }
}

u32 is Word {
  fn to_word(self) -> u64 { u64(self) }
  fn from_word(word: u64) -> u32 { u32(word) }
}

u16 is Word {
  fn to_word(self) -> u64 { u64(self) }
  fn from_word(word: u64) -> u16 { u16(word) }
}

u8 is Word {
  fn to_word(self) -> u64 { u64(self) }
  fn from_word(word: u64) -> u8 { u8(word) }
}

F64 is Word {
  fn to_word(self) -> u64 { @bits() }
  fn from_word(word: u64) -> F64 { F64.from_bits(word) }
}

F32 is Word {
  fn to_word(self) -> u64 { u64(@bits()) }
  fn from_word(word: u64) -> F32 { F32.from_bits(u32(word)) }
}

Bool is Word {
  fn to_word(self) -> u64 { u64(Int(self)) }
  fn from_word(word: u64) -> Bool { word != 0 }
}

Duration is Word {
  fn to_word(self) -> u64 { u64.wrap(@micros()) }
  fn from_word(word: u64) -> Duration { 1us * Int.wrap(word) }
}
