// What an update asks for: new results for samples that are named by their labels and depths.
import ./sample { Measurement, Results, Sample, Value, result_count, value_text }

pub data Name { label: Text, depth: Value }

pub fn name_of(sample: Sample) -> Name {
  Name { label: sample.label, depth: sample.point[Int(Measurement.depth)] }
}

// `line` is where it is in its sheet.
pub data Correction { line: Size, results: Results }

// Whether a correction is for the only sample with its name, or for each one that has it.
pub type Naming = only_sample | each_sample

pub data Corrections { by_name: Map<Name, Correction> = Map(), naming: Naming = :only_sample }

pub type Reason = none_stored | several_stored | made_identical | named_twice

pub data Refusal { line: Size, name: Name, reason: Reason }

pub fn Refusal.message(self) -> Text {
  name = "the label \"{@name.label}\" and depth {value_text(@name.depth)}"
  why = match @reason {
    :none_stored => "no stored sample has {name}"
    :several_stored => "several stored samples have {name}"
    :made_identical =>
      "this would make two stored samples with {name} identical, so one would be lost"
    :named_twice => "an earlier row already names the sample with {name}"
  }

  "line {@line}: {why}"
}

pub fn Corrections.add(edit self, take name: Name, correction: Correction) {
  if @by_name.has(name) {
    fail Refusal { line: correction.line, name, reason: :named_twice }
  }

  @by_name[name] = correction
}

pub fn Corrections.names(self, sample: Sample) -> Bool { @by_name.has(name_of(sample)) }

// The claims' own words for which sample a correction is about, and what it makes of it.
pub spec fn is_called(sample: Sample, name: Name) -> Bool {
  sample.label == name.label and sample.point[3] == name.depth
}

pub spec fn Corrections.corrected(self, sample: Sample) -> Sample {
  [acidity, clay, phosphorus, depth] = sample.point
  row = @by_name.get(Name { label: sample.label, depth }) else return sample
  Sample {
    label: sample.label,
    point: [
      row.results[0] else acidity,
      row.results[1] else clay,
      row.results[2] else phosphorus,
      depth,
    ],
  }
}

// Fails at the first correction that names none of these samples, names several where it may name
// only one, or would make two of them identical.
pub fn Corrections.check_names(self, samples: Set<Sample>) {
  claim succeeds == every name, _ in @by_name {
    (any sample in samples { is_called(sample, name) }) and every a in samples {
      every b in samples {
        if is_called(a, name) and is_called(b, name) and a != b {
          @naming is :each_sample and @corrected(a) != @corrected(b)
        }
      }
    }
  }

  var found = Set<Name>(), repeated = Set<Name>()
  for sample in samples {
    invariant every each: Name {
      found.has(each) == any a in samples { not _rest.has(a) and name_of(a) == each }
    }

    invariant every each: Name {
      repeated.has(each) == any a in samples {
        any b in samples {
          a != b
            and not _rest.has(a)
            and not _rest.has(b)
            and name_of(a) == each
            and name_of(b) == each
        }
      }
    }

    name = name_of(sample)
    if not found.add(name) { repeated.add(name) }
  }

  collapsing = if @naming is :each_sample { @names_made_identical(samples) } else { Set<Name>() }
  for name, correction in @by_name {
    if not found.has(name) {
      fail Refusal { line: correction.line, name, reason: :none_stored }
    }

    if @naming is :only_sample and repeated.has(name) {
      fail Refusal { line: correction.line, name, reason: :several_stored }
    }

    if collapsing.has(name) {
      fail Refusal { line: correction.line, name, reason: :made_identical }
    }
  }
}

// The names under which two of these samples would be the same once corrected. A grid would keep
// just one of the two.
fn Corrections.names_made_identical(self, samples: Set<Sample>) -> Set<Name> {
  claim every name: Name {
    result.has(name) == any a in samples {
      any b in samples {
        a != b and @corrected(a) == @corrected(b) and name_of(a) == name
      }
    }
  }

  var seen = Set<Sample>(), names = Set<Name>()
  for sample in samples {
    invariant every each: Sample {
      seen.has(each) == any a in samples { not _rest.has(a) and @corrected(a) == each }
    }

    invariant every name: Name {
      names.has(name) == any a in samples {
        any b in samples {
          a != b
            and not _rest.has(a)
            and not _rest.has(b)
            and @corrected(a) == @corrected(b)
            and name_of(a) == name
        }
      }
    }

    if not seen.add(@apply(sample)) { names.add(name_of(sample)) }
  }

  names
}

pub fn Corrections.apply(self, sample: Sample) -> Sample {
  claim result == @corrected(sample)

  correction = @by_name.get(name_of(sample)) else return sample
  var point = sample.point
  for axis in 0..result_count {
    if correction.results[axis] is some(value) { point[axis] = value }
  }

  Sample { label: sample.label, point }
}

pub fn Corrections.outdated_among(self, samples: Set<Sample>) -> List<Sample> {
  claim every sample: Sample {
    result.has(sample) == (samples.has(sample) and @corrected(sample) != sample)
  }

  samples.keys().filter(sample => @apply(sample) != sample)
}
