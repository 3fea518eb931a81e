// Turns a raw reading into the value that's displayed, without rounding, and compares it with
// limits.
import json

type ResolutionDigits = Int where 1 <= it <= 999_999_999

// The step in which a channel's values are counted. 0.025 has the digits 25 and three places.
pub data Resolution { digits: ResolutionDigits, places: Size }

pub Resolution is Shown {
  fn text(self) -> Text { Value { digits: @digits, places: @places }.text() }
}

pub Resolution is FromText {
  is_number = true
  misfit = "must be a number above 0 such as 0.01, with at most nine significant digits"

  fn read(text: Str) -> Resolution? {
    // It has the digits that were written, and a place for each one after the point.
    claim if result is some(step) {
      spec point = text.size - step.places - 1
      (step.places == 0 and value_of_digits(text, 10) == step.digits)
        or (point >= 0
          and text[point] == '.'
          and value_of_digits(text.bytes[..point] + text.bytes[point + 1..], 10) == step.digits)
    }

    (whole, after_point) = text.cut('.')
    fraction = after_point else ""
    digits = try "{whole}{fraction}".parse_digits(10)
    Resolution { digits: try ResolutionDigits.of(digits), places: fraction.size }
  }
}

// An exact decimal number. -1.50 has the digits -150 and two places.
pub data Value { digits: i128, places: Size }

// The text has a point before its last `places` digits, and without that it reads as `digits`.
spec fn is_written_as(text: [u8], digits: Int, places: Size) -> Bool {
  if places == 0 { return parsed_int(text) == digits }
  point = text.size - places - 1
  point >= 1
    and '0' <= text[point - 1] <= '9'
    and text[point] == '.'
    and parsed_int(text[..point] + text[point + 1..]) == digits
}

pub fn Value.text(self) -> Text {
  claim is_written_as(result, @digits, @places)

  sign = if @digits < 0 { "-" } else { "" }
  digits = @digits.text().trim_prefix("-").pad_start(@places + 1, '0')

  // Without the point, this is the number padded with zeros, which std proves reads back.
  spec plain = decimal(if @digits < 0 { -@digits } else { @digits })
  proof each_digit_is_a_char(plain)
  prove sign.bytes + digits.bytes == zero_padded(@digits, sign.size + @places + 1)
  proof int_reads_back(@digits, sign.size + @places + 1)

  point = digits.size - @places
  if @places == 0 { "{sign}{digits}" } else { "{sign}{digits[..point]}.{digits[point..]}" }
}

proof fn each_digit_is_a_char(digits: [u8]) {
  require every c in digits { '0' <= c <= '9' }
  claim digits.char_count() == digits.size

  if digits.size > 0 { each_digit_is_a_char(digits[..digits.size - 1]) }
}

// Returns (raw × scale + offset) × resolution.
pub fn convert(raw: Int, scale: i32, offset: Int, resolution: Resolution) -> Value {
  // The value is a whole number of steps of the resolution, and has all of the resolution's places.
  claim result.digits == (raw * scale + offset) * resolution.digits
  claim result.places == resolution.places
  claim never panics

  steps = i128(raw) * scale + offset
  Value { digits: steps * resolution.digits, places: resolution.places }
}

// Returns whether this is the smaller number, whatever places each has.
pub fn Value.is_below(self, other: Value) -> Bool {
  claim result == is_less(self, other)

  proof ten_to_a_sum(min(@places, other.places), (@places - other.places).abs())

  // Giving one more places could overflow, so the other is divided.
  if @places >= other.places {
    without_places(@digits, @places - other.places) < other.digits
  } else {
    @digits <= without_places(other.digits - 1, other.places - @places)
  }
}

// A value is its digits over a power of ten, so this compares two fractions.
pub spec fn is_less(a: Value, b: Value) -> Bool {
  a.digits * ten_to(b.places) < b.digits * ten_to(a.places)
}

spec fn ten_to(power: Int) -> Int {
  claim result >= 1

  if power <= 0 { 1 } else { 10 * ten_to(power - 1) }
}

proof fn ten_to_a_sum(a: Size, b: Size) {
  claim ten_to(a + b) == ten_to(a) * ten_to(b)

  if a > 0 { ten_to_a_sum(a - 1, b) }
}

// Drops the last `count` digits, rounding down.
fn without_places(digits: i128, count: Size) -> i128 {
  claim result * ten_to(count) <= digits < (result + 1) * ten_to(count)

  var kept = digits
  for dropped in 0..count {
    invariant kept * ten_to(dropped) <= digits < (kept + 1) * ten_to(dropped)

    kept = kept.floor_div(10)
  }

  kept
}

const max_limit_digits = 18

// One end of a channel's safe range, in its displayed unit.
pub data Limit { value: Value }

// It's read from the file's own text, since a float would round it.
pub Limit is StandIn {
  rejection = "must be a decimal number of at most 18 digits, with no exponent"

  fn stand_in(self) -> json.RawJson {
    json.RawJson.read_json(@value.text()) else panic("a value's text is a JSON number")
  }

  fn from_stand_in(take written: json.RawJson) -> Limit? { Limit.read(written.text()) }
}

fn Limit.read(text: Str) -> Limit? {
  // It has the sign and digits that were written, and a place for each digit after the point.
  claim if result is some(limit) {
    spec point = text.size - limit.value.places - 1
    (limit.value.places == 0 and parsed_int(text) == limit.value.digits)
      or (point >= 0
        and text[point] == '.'
        and parsed_int(text.bytes[..point] + text.bytes[point + 1..]) == limit.value.digits)
  }

  (whole, after_point) = text.cut('.')
  fraction = after_point else ""
  digits = "{whole}{fraction}"
  if digits.trim_prefix("-").size > max_limit_digits { return none }
  Limit { value: Value { digits: try digits.to_int(), places: fraction.size } }
}
