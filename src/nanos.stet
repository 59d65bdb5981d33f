// Times on a bench's clock, and the spans between them. Both are whole nanoseconds, so a response
// that's exactly at its deadline is never rounded to either side of it.
import decimal

// This has room for Unix time until 2096, and the sum of two still fits in an Int.
pub type Nanos = Int where 0 <= it <= 4_000_000_000_000_000_000

// `places` is how many decimal places of the unit a nanosecond is. `s` comes last, as it's also the
// end of the other names.
table Unit | places: Int {
  ns       | 0
  us       | 3
  ms       | 6
  s        | 9
}

// Reads a number with a unit, such as `50ms` or `1.5s`.
pub fn parse(text: Str) -> Nanos? {
  for unit in Unit.all {
    if text.strip_suffix(unit.name) is some(number) {
      return Nanos.of(try decimal.read(number, unit.places))
    }
  }

  none
}

// Always uses milliseconds, so that a client has only one unit to read.
pub fn format(nanos: Int) -> Text { "{decimal.text(nanos, 6).without_trailing_zeros()}ms" }
