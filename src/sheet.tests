const header = "label,acidity,clay,phosphorus,depth\n"

test "a Brazilian spreadsheet's file is read" {
  expect read(
    "\u{feff}Depth;Farm;Label;Acidity;Clay;Phosphorus\r\n20;Boa Vista;Talhão 3;5,2;35;12,75\r\n"
  ) == [Sample { label: "Talhão 3", point: [5_20, 35_00, 12_75, 20_00] }]
}

test "a lab's other columns may share a heading, or have separators in theirs" {
  sheet = each(
    "label,acidity,clay,unit,phosphorus,unit,depth\na,5.2,35,%,12,mg/dm³,20\n",
    "label;acidity;clay;phosphorus;depth;low in (Ca, Mg, K, S, B, Cu, Zn)\na;5,2;35;12;20;K\n",
    "label\t;\tacidity\t;\tclay\t;\tphosphorus\t;\tdepth\na\t\t5.2\t\t35\t\t12\t\t20\n",
  )
  expect read(sheet) == [Sample { label: "a", point: [5_20, 35_00, 12_00, 20_00] }]
}

test "a result's cell that's empty, spaces or none is a blank, which is written as an empty cell" {
  cell = each("", "  ", "\"\"", "none", " none ")
  samples = read("{header}a,{cell},{cell},{cell},20\nb,0,{cell},0,0\n")
  expect samples.map(sample => sample.point) == [[blank, blank, blank, 20_00], [0, blank, 0, 0]]
  expect write(samples) == "{header}a,,,,20\nb,0,,0,0\n"
}

test "a row with nothing in it is skipped, wherever it is and however many cells it has" {
  empty = each(",,,,", " , ,, , ", ",", "  ", ",,,,,,,")
  sheet = "{empty}\n{header}{empty}\na,1,2,3,4\n{empty}\n".replace(",", each(",", ";", "\t"))
  expect read(sheet) == [Sample { label: "a", point: [1_00, 2_00, 3_00, 4_00] }]
}

table Piece | text: Str {
  word      | "unit"
  digit     | "1"
  space     | " "
  comma     | ","
  semicolon | ";"
  tab       | "\t"
  bar       | "|"
  quote     | "\""
  newline   | "\n"
}

fn text_of(pieces: [Piece]) -> Text { pieces.map(piece => Text(piece.text)).join("") }

data OtherColumn { place: u8, heading: List<Piece>, cell: List<Piece> }

test "other columns make no difference, whatever they hold" (others: List<OtherColumn>) {
  var headings = column_names(), cells: List<Text> = ["a", "5,2", "35", "12.75", "20"]
  for other in others {
    at = other.place % (headings.size + 1)
    headings.insert(at, text_of(other.heading))
    cells.insert(at, text_of(other.cell))
  }

  var writer = csv.Writer.for_programs(each(',', ';', '\t', '|'))
  writer.write_row(headings)
  writer.write_row(cells)
  expect read(writer.take_text()) == [Sample { label: "a", point: [5_20, 35_00, 12_75, 20_00] }]
}

fn complaint(contents: [u8]) -> Text {
  _ = read(contents) catch e { return e.message }
  "none"
}

test complaint {
  ""                           => "the CSV has no column named label"
  "label,acidity,clay,depth\n" => "the CSV has no column named phosphorus"
  [0xff]                       => "the CSV isn't UTF-8"
  "{header}\"a,1,2,3,4\n"      => "line 2: a quote isn't closed"
  "{header}a,5,2,35,12,20\n"   => "line 2: a row has a different number of cells than the header"
  "{header}a,5,35,12\n"        => "line 2: a row has a different number of cells than the header"
  "Clay,{header}"              => "line 1: two columns have the same name"
  "\"label\";\"pH\"\n"         => "the CSV has no column named acidity"
  "{header},,,,\n,,,,20\n"     => "line 3: the label is blank"
  "note,{header}late,,,,,\n"   => "line 2: the label is blank"
  "{header}a,5,5,5,\n"         => "line 2: depth has to be 0 or more cm, with at most two decimal places, but it's \"\""
  header                       => "none"
}

test "in an update's sheet, none is a blank, and an empty cell or an absent column gives nothing" {
  sheet = "label;depth;clay;phosphorus\n A ;20,0;42,5;\n;;;\nD;20;none;0\nD;40; ;none\n"
  expect read_corrections(sheet, :only_sample).by_name == Map.of_pairs([
    (Name { label: "A", depth: 20_00 }, Correction { line: 2, results: [none, 42_50, none] }),
    (Name { label: "D", depth: 20_00 }, Correction { line: 4, results: [none, blank, 0] }),
    (Name { label: "D", depth: 40_00 }, Correction { line: 5, results: [none, none, blank] }),
  ])
}

fn update_complaint(contents: [u8]) -> Text {
  _ = read_corrections(contents, :only_sample) catch failure {
    return match failure {
      InvalidSheet(e) => e.message
      correction.Refusal(e) => e.message()
    }
  }

  "none"
}

test update_complaint {
  "depth,clay\n"                          => "the CSV has no column named label"
  "label,clay\n"                          => "the CSV has no column named depth"
  "label,depth,pH\n"                      => "the CSV has no column named acidity, clay or phosphorus"
  "label,depth,clay,clay\n"               => "line 1: two columns have the same name"
  "label,depth,clay\n,20,5\n"             => "line 2: the label is blank"
  "label,depth,clay\na,20,42,5\n"         => "line 2: a row has a different number of cells than the header"
  "label,depth,clay\na,2,5\n\na ,2.0,5\n" => "line 4: an earlier row already names the sample with the label \"a\" and depth 2"
  "label,depth,clay\n"                    => "none"
}
