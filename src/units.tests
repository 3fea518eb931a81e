fn shown(raw: Int, scale: i32, offset: Int, resolution: Str) -> Text {
  convert(raw, scale, offset, Resolution.read(resolution) else panic("a bad resolution")).text()
}

test "a reading is scaled, and then offset, in steps of the resolution" {
  expect shown(3712, 2, 0, "0.001") == "7.424"
  expect shown(130, 5, -400, "0.1") == "25.0"
  expect shown(7, -3, 1, "1") == "-20"
  expect shown(3, 1, 0, "0.0625") == "0.1875"
  expect shown(3, 1, 0, "50") == "150"
}

test "a value near zero keeps its sign and all of its places" {
  expect shown(-5, 1, 0, "0.01") == "-0.05"
  expect shown(-5, 1, 5, "0.01") == "0.00"
  expect shown(1, 1, 0, "0.10") == "0.10"
}

test "the largest values lose no digit" {
  expect shown(9_007_199_254_740_993, 1, 0, "0.001") == "9007199254740.993"
  expect shown(Int.min_value(), i32.max_value(), Int.min_value(), "9.99999999")
    == "-198070406087590437698199031856.14012416"
}

test "a resolution is a plain decimal above zero" {
  text = each("", ".", "0", "0.00", "-0.1", "0.-1", "+1", "1e-3", "1.2.3", "1234567890", "a")
  expect Resolution.read(text) is none
}

test "the text of a value has its exact digits and places" (digits: Int, places: u8) {
  text = Value { digits, places }.text()
  (whole, fraction) = text.cut('.')
  expect (fraction else "").size == places and not whole.trim_prefix("-").is_empty()
  expect text.replace(".", "").to_int() == digits
}

test "values compare exactly, whatever places each has" (digits: Int, places: u8, extra: u8) {
  // The two are equal, or differ by one in the last place.
  more = Int(extra % 19)
  short = Value { digits, places }
  step = each(-1, 0, 1)
  long = Value { digits: i128(digits) * Int(10).pow(more) + step, places: Int(places) + more }
  expect short.is_below(long) == (step > 0) and long.is_below(short) == (step < 0)
}

test "the largest and smallest values compare without overflow" {
  huge = convert(Int.max_value(), i32.max_value(), 0, Resolution { digits: 999_999_999, places: 0 })
  tiny = Value { digits: 1, places: 500 }
  ascending = [
    Value { ..huge, digits: -huge.digits },
    Value { digits: -1, places: 17 },
    Value { ..tiny, digits: -1 },
    Value { digits: 0, places: 3 },
    tiny,
    Value { digits: 1, places: 17 },
    Value { digits: 999_999_999_999_999_999, places: 0 },
    huge,
  ]
  (first, second) = (each(0..8), each(0..8))
  expect ascending[first].is_below(ascending[second]) == (first < second)
}
