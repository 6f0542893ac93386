import ./sample { blank }

fn at(label: Str, clay: Value, depth: Value) -> Sample {
  Sample { label, point: [5, clay, 7, depth] }
}

// Each is for depth 20, and makes acidity blank and clay 0. The first is on line 2.
fn corrections_for(labels: [Text], naming: Naming) -> Corrections {
  var corrections = Corrections { naming }
  for at, label in labels {
    correction = Correction { line: at + 2, results: [blank, 0, none] }
    corrections.add(Name { label, depth: 20_00 }, correction)
  }

  corrections
}

test "a correction changes the results that it gives, of the sample that it names" {
  corrections = corrections_for(["a"], each(Naming.all))
  expect corrections.apply(at("a", each(blank, 0, 6), 20_00))
    == Sample { label: "a", point: [blank, 0, 7, 20_00] }

  other = each(at("a", 6, 20_01), at("A", 6, 20_00))
  expect corrections.apply(other) == other
}

fn complaint(naming: Naming, labels: [Text]) -> Text {
  stored = [
    at("a", 1, 20_00),
    at("a", 1, 40_00),
    at("b", blank, 20_00),
    at("b", 0, 20_00),
    at("c", 1, 40_00),
    at("d", 1, 20_00),
    Sample { label: "d", point: [5, 1, 8, 20_00] },
  ]
  corrections_for(labels, naming).check_names(Set.of(stored)) catch e { return e.message() }
  "none"
}

test complaint {
  :only_sample, []              => "none"
  :only_sample, ["a"]           => "none"
  :only_sample, ["d"]           => "line 2: several stored samples have the label \"d\" and depth 20"
  :only_sample, ["a", "b", "c"] => "line 3: several stored samples have the label \"b\" and depth 20"
  :only_sample, ["c", "b"]      => "line 2: no stored sample has the label \"c\" and depth 20"
  :only_sample, ["a", "a"]      => "line 3: an earlier row already names the sample with the label \"a\" and depth 20"
  :each_sample, ["a", "d"]      => "none"
  :each_sample, ["d", "c", "b"] => "line 3: no stored sample has the label \"c\" and depth 20"
  :each_sample, ["d", "b", "c"] => "line 3: this would make two stored samples with the label \"b\" and depth 20 identical, so one would be lost"
}
