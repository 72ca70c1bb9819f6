fn shown(value: F64) -> Text { Number.real(value).written() else "none" }

test shown {
  1200.0                 => "1200"
  -2.5                   => "-2.5"
  -0.0                   => "-0"
  0.30000000000000004    => "0.3"
  0.6666666666666666     => "0.66666666666667"
  9.999999999999998      => "10"
  1234567890123.25       => "1234567890123.2"
  1234567890123.75       => "1234567890123.8"
  10000000000000.5       => "10000000000000"
  10000000000001.5       => "10000000000002"
  99999999999999.0       => "99999999999999"
  99999999999999.5       => "none"
  1e14                   => "none"
  0.0001                 => "0.0001"
  0.00009999999999999999 => "0.0001"
  0.00009                => "none"
  F64.infinity()         => "none"
  F64.nan()              => "none"
}

test "a number of 14 digits is written as it was read" (digits: u64) {
  text = "{each("", "-")}{1 + digits % 9}{(Int(digits % 1_000_000_000_000)).zero_pad(12)}7"
  point = text.size - each(1..14)
  decimal = "{text[..point]}.{text[point..]}"
  expect shown(decimal.to_float() else panic("it's a number")) == decimal
}

fn shown_rounded(value: F64, places: Int) -> Text {
  shown(rounded(value, places) else return "in doubt")
}

test shown_rounded {
  2.5, 0                => "3"
  -2.5, 0               => "-3"
  -0.4, 0               => "-0"
  1.005, 2              => "1.01"
  1250.0, -2            => "1300"
  1249.0, -2            => "1200"
  5.0, -1               => "10"
  5.0, -2               => "0"
  1.5, Int.max_value()  => "1.5"
  1.5, Int.min_value()  => "0"
  114.99999999999999, 0 => "115"
  28.499999999999996, 0 => "in doubt"
}

test "rounding agrees with whole-number arithmetic" (thousandths: i32) {
  dropped = each(0..6)
  unit = 10.pow(dropped)
  wanted = (Int(thousandths).abs() * 2 + unit) / (unit * 2) * unit * Int(thousandths).sign()
  expect rounded(F64(thousandths) / 1000.0, 3 - dropped) == F64(wanted) / 1000.0
}

test "commas go in the whole part, and come out again" (whole: u64) {
  number = Int(whole >> each(1, 20, 40, 54))
  fraction: Text = each("", ".", ".89150")
  expect with_commas("{number}{fraction}") == "{number.with_commas()}{fraction}"
  expect without_commas("{number.with_commas()}{fraction}") == "{number}{fraction}"
}

test "only an unsigned decimal number has its commas put in or taken out" {
  other =
    each("", ".", ",", "-1000", "+1000", "1.2.3", "1e9", "1 000", "1000 km", "1.000,5", "١٢٣٤")
  expect with_commas(other) is none and without_commas(other) is none
  expect with_commas("1,000") is none and with_commas("0012") == "0,012"
}
