// What an update asks for: new results for samples that are named by their labels and depths.
import ./sample { Measurement, Results, Sample, Value, result_count, value_text }

pub data Name { label: Text, depth: Value }

pub fn name_of(sample: Sample) -> Name {
  Name { label: sample.label, depth: sample.point[Int(Measurement.depth)] }
}

// `line` is where it is in its sheet.
pub data Correction { line: Size, results: Results }

pub data Corrections { by_name: Map<Name, Correction> = Map() }

pub type Reason = none_stored | several_stored | named_twice

pub data Refusal { line: Size, name: Name, reason: Reason }

pub fn Refusal.message(self) -> Text {
  name = "the label \"{@name.label}\" and depth {value_text(@name.depth)}"
  why = match @reason {
    :none_stored => "no stored sample has {name}"
    :several_stored => "several stored samples have {name}"
    :named_twice => "an earlier row already names the sample with {name}"
  }

  "line {@line}: {why}"
}

pub fn Corrections.add(edit self, take name: Name, correction: Correction) {
  if @by_name.has(name) {
    fail Refusal { line: correction.line, name, reason: :named_twice }
  }

  @by_name[name] = correction
}

pub fn Corrections.names(self, sample: Sample) -> Bool { @by_name.has(name_of(sample)) }

// Fails at the first correction that doesn't name exactly one of these samples.
pub fn Corrections.check_names(self, samples: Set<Sample>) {
  var found = Set<Name>(), repeated = Set<Name>()
  for sample in samples {
    name = name_of(sample)
    if not found.add(name) { repeated.add(name) }
  }

  for name, correction in @by_name {
    if not found.has(name) {
      fail Refusal { line: correction.line, name, reason: :none_stored }
    }

    if repeated.has(name) {
      fail Refusal { line: correction.line, name, reason: :several_stored }
    }
  }
}

pub fn Corrections.apply(self, sample: Sample) -> Sample {
  correction = @by_name.get(name_of(sample)) else return sample
  var point = sample.point
  for axis in 0..result_count {
    if correction.results[axis] is some(value) { point[axis] = value }
  }

  Sample { label: sample.label, point }
}
