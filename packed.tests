type Shelf { items: List<Int> }
type ItemId = index of Shelf.items
type Price = Decimal(2)
type Percent = u8 where it <= 100
type Shape = dot | circle(u16) | box(u16, u32)
data Span { start: i16, end: i16 } where start <= end
data Unsigned { a: u8, b: u16, c: u32, d: u64 }
data Signed { a: i8, b: i16, c: i32, d: Int, e: i128 }
data Refined { price: Price, percent: Percent, span: Span }
data Times { at: Moment, wait: Duration, tick: MonotonicTime }

data Mixed {
  is_on: Bool,
  letter: Char,
  shapes: [Shape; 3],
  pair: (u8, Int),
  maybe: u32?,
  twice: Bool??,
}

// Stores the value between two other bytes, which it has to leave alone.
fn round_trip<T: Packed>(value: T) -> T {
  var bytes = List.filled(T.size + 2, u8(0xaa))
  value.store(edit bytes, 1)
  expect bytes[0] == 0xaa and bytes[T.size + 1] == 0xaa
  T.load(bytes, 1)
}

fn size_of<T: Packed>() -> Int { T.size }

test "integers read back as they were written" (unsigned: Unsigned, signed: Signed) {
  expect round_trip(unsigned) == unsigned
  expect round_trip(signed) == signed
}

test "floats keep all their bits" (single: F32, double: F64) {
  expect round_trip(single).bits() == single.bits()
  expect round_trip(double).bits() == double.bits()
}

test "refined and distinct types read back as they were written" (refined: Refined, times: Times) {
  expect round_trip(times) == times
  expect round_trip(refined) == refined
}

test "nested values read back as they were written" (mixed: Mixed) {
  expect round_trip(mixed) == mixed
}

test "there's no padding" {
  expect size_of<Unsigned>() == 1 + 2 + 4 + 8
  expect size_of<Shape>() == 1 + 2 + 4
  expect size_of<[u16?; 5]>() == 5 * 3
}

test "the earliest and latest times read back" {
  tick = each(MonotonicTime.distant_past(), MonotonicTime.distant_future())
  wait = Duration.from_seconds(each(Int.min_value(), Int.max_value()))
  times = Times { at: Moment.epoch() + wait, wait, tick }
  expect round_trip(times) == times
}

test "an index reads back as it was written" (n: u32) { expect round_trip(ItemId(n)) == ItemId(n) }
