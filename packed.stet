// Stores a plain value in a fixed number of bytes, with no padding.
//
// A pool works out how many link bytes a record needs from its layout and its capacity, so a record
// and its links can't be one Stet type. They're laid side by side as bytes instead. Each `load` is
// inlined, so reading one field of a record compiles to one load. Those that can be long have to
// say so.

import type_parts { Array }

// Numbers, times, Bools and Chars are Packed, and so are the arrays, tuples, optionals, variants
// and `data` records that are made of them.
//
// The members are internal so that nobody can supply a lossy encoding. A key that changed on its
// way through the bytes would put a tree out of order.
pub trait Packed: Plain reads, builds {
  internal const size: Int

  internal store(self, edit bytes: [u8], at: Int) uses nothing
    require 0 <= at <= bytes.size - Self.size

  internal load(bytes: [u8], at: Int) -> Self uses nothing
    require 0 <= at <= bytes.size - Self.size
}

// Whether each value of a type reads back as it was stored. The pool's proofs suppose that its
// records do, and proved.stet proves it for some types.
pub spec fn is_lossless<R: Packed>() -> Bool {
  opaque

  every value: R, bytes: List<u8> {
    if stored(value, bytes) is some(written) { identical(unpacked<R>(written), some(value)) }
  }
}

// Only proofs call this. They can't call `store`, since it edits its argument.
pub fn stored<R: Packed>(value: R, take bytes: List<u8>) -> List<u8>? {
  if bytes.size != R.size { return none }
  value.store(edit bytes, 0)
  bytes
}

pub spec fn unpacked<R: Packed>(bytes: [u8]) -> R? {
  opaque

  if bytes.size == R.size { loaded<R>(bytes) } else { none }
}

// Only proofs call this. If they called an inline `load` themselves, each would get all its code.
fn loaded<R: Packed>(bytes: [u8]) -> R {
  require bytes.size == R.size

  R.load(bytes, 0)
}

const corrupt = "these bytes weren't written by Packed.store"

u8 is Packed {
  size = 1
  fn store(self, edit bytes: [u8], at: Int) { bytes[at] = self }
  fn load(bytes: [u8], at: Int) -> u8 { bytes[at] }
}

u16 is Packed {
  size = 2
  fn store(self, edit bytes: [u8], at: Int) { bytes.store_le16(at, self) }
  fn load(bytes: [u8], at: Int) -> u16 { bytes.load_le16(at) }
}

u32 is Packed {
  size = 4
  fn store(self, edit bytes: [u8], at: Int) { bytes.store_le32(at, self) }
  fn load(bytes: [u8], at: Int) -> u32 { bytes.load_le32(at) }
}

u64 is Packed {
  size = 8
  fn store(self, edit bytes: [u8], at: Int) { bytes.store_le64(at, self) }
  fn load(bytes: [u8], at: Int) -> u64 { bytes.load_le64(at) }
}

i8 is Packed {
  size = 1
  fn store(self, edit bytes: [u8], at: Int) { bytes[at] = u8.wrap(self) }
  fn load(bytes: [u8], at: Int) -> i8 { i8.wrap(bytes[at]) }
}

i16 is Packed {
  size = 2
  fn store(self, edit bytes: [u8], at: Int) { bytes.store_le16(at, u16.wrap(self)) }
  fn load(bytes: [u8], at: Int) -> i16 { i16.wrap(bytes.load_le16(at)) }
}

i32 is Packed {
  size = 4
  fn store(self, edit bytes: [u8], at: Int) { bytes.store_le32(at, u32.wrap(self)) }
  fn load(bytes: [u8], at: Int) -> i32 { i32.wrap(bytes.load_le32(at)) }
}

Int is Packed {
  size = 8
  fn store(self, edit bytes: [u8], at: Int) { bytes.store_le64(at, u64.wrap(self)) }
  fn load(bytes: [u8], at: Int) -> Int { Int.wrap(bytes.load_le64(at)) }
}

i128 is Packed {
  size = 16

  fn store(self, edit bytes: [u8], at: Int) {
    bytes.store_le64(at, u64.wrap(self))
    bytes.store_le64(at + 8, u64.wrap(self >> 64))
  }

  fn load(bytes: [u8], at: Int) -> i128 {
    (i128(Int.wrap(bytes.load_le64(at + 8))) << 64) + i128(bytes.load_le64(at))
  }
}

F32 is Packed {
  size = 4
  fn store(self, edit bytes: [u8], at: Int) { bytes.store_le32(at, @bits()) }
  fn load(bytes: [u8], at: Int) -> F32 { F32.from_bits(bytes.load_le32(at)) }
}

F64 is Packed {
  size = 8
  fn store(self, edit bytes: [u8], at: Int) { bytes.store_le64(at, @bits()) }
  fn load(bytes: [u8], at: Int) -> F64 { F64.from_bits(bytes.load_le64(at)) }
}

Bool is Packed {
  size = 1
  fn store(self, edit bytes: [u8], at: Int) { bytes[at] = u8(self) }
  fn load(bytes: [u8], at: Int) -> Bool { bytes[at] != 0 }
}

Char is Packed {
  size = 4
  fn store(self, edit bytes: [u8], at: Int) { bytes.store_le32(at, u32(self)) }
  fn load(bytes: [u8], at: Int) -> Char { Char.of(bytes.load_le32(at)) else panic(corrupt) }
}

Duration is Packed {
  size = 8
  fn store(self, edit bytes: [u8], at: Int) { Packed.store(@micros(), edit bytes, at) }
  fn load(bytes: [u8], at: Int) -> Duration { Int.load(bytes, at) * 1us }
}

Moment is Packed {
  size = 8
  fn store(self, edit bytes: [u8], at: Int) { Packed.store(@micros(), edit bytes, at) }
  fn load(bytes: [u8], at: Int) -> Moment { Moment.epoch() + Duration.load(bytes, at) }
}

MonotonicTime is Packed {
  size = 8

  fn store(self, edit bytes: [u8], at: Int) {
    Packed.store(self - MonotonicTime.distant_past(), edit bytes, at)
  }

  fn load(bytes: [u8], at: Int) -> MonotonicTime {
    MonotonicTime.distant_past() + Duration.load(bytes, at)
  }
}

every Decimal is Packed {
  size = 8
  fn store(self, edit bytes: [u8], at: Int) { bytes.store_le64(at, u64.wrap(@units)) }
  fn load(bytes: [u8], at: Int) -> Self { Self.units(Int.wrap(bytes.load_le64(at))) }
}

every Index is Packed {
  size = 4
  fn store(self, edit bytes: [u8], at: Int) { bytes.store_le32(at, u32(Int(self))) }
  fn load(bytes: [u8], at: Int) -> Self { Self(bytes.load_le32(at)) }
}

Array<T: Packed, n> is Packed {
  size = array_size(n, T.size)

  fn store(self, edit bytes: [u8], at: Int) {
    for i, item in self { item.store(edit bytes, at + i * T.size) }
  }

  inline fn load(bytes: [u8], at: Int) -> Self {
    var items = [T.load(bytes, at); n]
    for i in 1..n { items[i] = T.load(bytes, at + i * T.size) }
    items
  }
}

// Loading an array starts from its first item.
fn array_size(count: Int, item_size: Int) -> Int {
  if count == 0 {
    fail Refused { message: "An array in a pool's record can't have the size 0." }
  }

  count * item_size
}

// A refined or distinct type is stored as the type beneath it.
every wrapper of Packed is Packed {
  size = inner_size()

  fn inner_size() -> Int {
    var total = 0
    for _<F> in Self { total += F.size }
    total
  }

  fn store(self, edit bytes: [u8], at: Int) {
    for part in Self { self[part].store(edit bytes, at) }
  }

  inline fn load(bytes: [u8], at: Int) -> Self {
    Self { for _<F> => F.load(bytes, at) } catch _ { panic(corrupt) }
  }
}

every record of Packed is Packed {
  size = fields_size()

  fn fields_size() -> Int {
    if not Self.facts.skipped.is_empty() {
      fail Refused { message: "A pool keeps all of a record, so no field can be skipped." }
    }

    var total = 0
    for _<F> in Self { total += F.size }
    total
  }

  fn store(self, edit bytes: [u8], at: Int) {
    var next = at
    for part<F> in Self { store_next<F>(self[part], edit bytes, edit next) }
  }

  inline fn load(bytes: [u8], at: Int) -> Self {
    var next = at
    Self { for _<F> => load_next<F>(bytes, edit next) } catch _ { panic(corrupt) }
  }
}

// A variant or an optional is the number of its case, and then room for the largest case's values.
every variant of Packed is Packed {
  const tag_size: Int = if Self.facts.size <= 256 { 1 } else { 4 }
  size = tag_size + largest_case_size()

  fn largest_case_size() -> Int {
    var largest = 0
    for case in Self {
      var total = 0
      for _<F> in case { total += F.size }
      largest = max(largest, total)
    }

    largest
  }

  fn store(self, edit bytes: [u8], at: Int) {
    var next = at + tag_size
    match self {
      for case(values) => {
        if tag_size == 1 {
          bytes[at] = u8(case.index)
        } else {
          bytes.store_le32(at, u32(case.index))
        }

        for part<F> in case { store_next<F>(values[part], edit bytes, edit next) }
      }
    }
  }

  inline fn load(bytes: [u8], at: Int) -> Self {
    tag = if tag_size == 1 { Int(bytes[at]) } else { Int(bytes.load_le32(at)) }
    var next = at + tag_size
    match tag {
      for case in Self => case { for _<F> => load_next<F>(bytes, edit next) }
      else => panic(corrupt)
    }
  }
}

inline fn store_next<T: Packed>(value: T, edit bytes: [u8], edit at: Int) {
  value.store(edit bytes, at)
  at += T.size
}

inline fn load_next<T: Packed>(bytes: [u8], edit at: Int) -> T {
  value = T.load(bytes, at)
  at += T.size
  value
}
