const header = "label,acidity,clay,phosphorus,depth\n"

test "a Brazilian spreadsheet's file is read" {
  expect read(
    "\u{feff}Depth;Farm;Label;Acidity;Clay;Phosphorus\r\n20;Boa Vista;Talhão 3;5,2;35;12,75\r\n"
  ) == [Sample { label: "Talhão 3", point: [5_20, 35_00, 12_75, 20_00] }]
}

test "a lab's other columns may share a heading, or have commas in theirs" {
  sheet = each(
    "label,acidity,clay,unit,phosphorus,unit,depth\na,5.2,35,%,12,mg/dm³,20\n",
    "label;acidity;clay;phosphorus;depth;low in (Ca, Mg, K, S, B, Cu, Zn)\na;5,2;35;12;20;K\n",
  )
  expect read(sheet) == [Sample { label: "a", point: [5_20, 35_00, 12_00, 20_00] }]
}

fn complaint(contents: [u8]) -> Text {
  _ = read(contents) catch e { return e.message }
  "none"
}

test complaint {
  ""                           => "the CSV has no column named label"
  "label,acidity,clay,depth\n" => "the CSV has no column named phosphorus"
  [0xff]                       => "the CSV isn't UTF-8"
  "{header}\"a,1,2,3,4\n"      => "line 2: a quote isn't closed"
  header                       => "none"
}
