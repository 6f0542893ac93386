test parse_value {
  "5"                    => 5_00
  "5.2"                  => 5_20
  "5,25"                 => 5_25
  "0.05"                 => 5
  "92233720368547758.07" => max_value
  "92233720368547758.08" => none
  "1.200"                => none
  "1.2,3"                => none
  "-1"                   => none
  "1e3"                  => none
  "5."                   => none
  ".5"                   => none
  ""                     => none
}

test value_text {
  0     => "0"
  5     => "0.05"
  5_20  => "5.2"
  20_00 => "20"
}

test "a printed value reads back the same" (value: Number) {
  expect parse_value(value_text(value)) == value
}

fn parse_row(label: Str, values: [Str]) -> Sample {
  parse(label, values[3], measurement => values[Int(measurement)]).into_sample()
}

test "a sample's label and measurements are checked" {
  expect parse_row(" a ", ["14", "100", " 2500", "0"])
    == Sample { label: "a", point: [14_00, 100_00, 2500_00, 0] }
  expect parse_row(" ", ["5", "5", "5", "5"]) fails :blank_label
  expect parse_row("a", ["14.01", "5", "5", "5"]) fails :bad_value(:acidity, "14.01")
  expect parse_row("a", ["5", "100.01", "5", "5"]) fails :bad_value(:clay, "100.01")
  expect parse_row("a", ["5", "5", "5", "deep"]) fails :bad_value(:depth, "deep")
}

test "a result may be none, and a depth may not" {
  expect parse_row("none", ["none", " none ", "0", "20"])
    == Sample { label: "none", point: [blank, blank, 0, 20_00] }
  expect parse_row("a", ["5", "5", "5", each("none", "")]) fails :bad_value(:depth, _)
  expect parse_row("a", ["5", each("None", "", "-0.01"), "5", "5"]) fails :bad_value(:clay, _)
}
