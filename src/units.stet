// Turns a raw reading into the value that's displayed, without rounding.

type ResolutionDigits = Int where 1 <= it <= 999_999_999

// The step in which a channel's values are counted. 0.025 has the digits 25 and three places.
pub data Resolution { digits: ResolutionDigits, places: Size }

pub Resolution is Shown {
  fn text(self) -> Text { Value { digits: @digits, places: @places }.text() }
}

pub Resolution is FromText {
  is_number = true
  misfit = "must be a number above 0 such as 0.01, with at most nine significant digits"

  fn read(text: Str) -> Resolution? {
    (whole, after_point) = text.cut('.')
    fraction = after_point else ""
    digits = try "{whole}{fraction}".parse_digits(10)
    Resolution { digits: try ResolutionDigits.of(digits), places: fraction.size }
  }
}

// An exact decimal number. -1.50 has the digits -150 and two places.
pub data Value { digits: i128, places: Size }

pub fn Value.text(self) -> Text {
  sign = if @digits < 0 { "-" } else { "" }
  digits = @digits.text().trim_prefix("-").pad_start(@places + 1, '0')
  point = digits.size - @places
  if @places == 0 { "{sign}{digits}" } else { "{sign}{digits[..point]}.{digits[point..]}" }
}

// Returns (raw × scale + offset) × resolution.
pub fn convert(raw: Int, scale: i32, offset: Int, resolution: Resolution) -> Value {
  // The value is a whole number of steps of the resolution, and has all of the resolution's places.
  claim result.digits == (raw * scale + offset) * resolution.digits
  claim result.places == resolution.places
  claim never panics

  steps = i128(raw) * scale + offset
  Value { digits: steps * resolution.digits, places: resolution.places }
}
