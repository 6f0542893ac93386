// The command line. The comments here are its help.
import cli
import system
import ./block { Block }
import ./bucket { Capacity, Query }
import ./correction { Naming }
import ./range { Range }
import ./sample { InvalidSample, Sample }

// Keeps soil samples in a grid file in FOLDER, and finds them by any mix of their measurements.
pub data Arguments { folder: cli.File, command: Command }

pub type Command =
  | create(Create)                        // start an empty grid file
  | add(label: Text, Measured)            // store one sample
  | import(file: cli.FileOrDash)          // store all the samples of a CSV file, or none
  | update(file: cli.FileOrDash, Update)  // change stored results as a CSV file says, all or none
  | search(Search)                        // print the matching samples as CSV, and the buckets read
  | delete(Delete)                        // remove the matching samples
  | show                                  // print the counts and the dividing lines
  | check                                 // read the whole grid file, and report any damage

pub data Create {
  capacity: Capacity = 128,  // how many samples a bucket holds
}

pub data Measured {
  acidity: Text?,     // pH. A result that's left out or none is blank
  clay: Text?,        // percent
  phosphorus: Text?,  // mg/dm³
  depth: Text,        // cm
}

pub data Update {
  // let a row change every sample with its label and depth, unless two would become identical
  each: Bool,
}

pub type DepthRange = Range where it.low != sample.blank, "can't be none, since no depth is blank"

pub data Search {
  acidity: Range?,  // LOW..HIGH, LOW.., ..HIGH or one number. The ends are included
  clay: Range?,     // for blank results, give none, or start the range with none
  phosphorus: Range?,
  depth: DepthRange?,
  label: Text?,   // only samples with this label
  buckets: Bool,  // list each bucket that was read
}

pub data Delete {
  acidity: Range?,  // LOW..HIGH, LOW.., ..HIGH or one number. The ends are included
  clay: Range?,     // for blank results, give none, or start the range with none
  phosphorus: Range?,
  depth: DepthRange?,
  label: Text?,  // only samples with this label
  all: Bool,     // remove every sample
}
  where all == (label is none and [acidity, clay, phosphorus, depth].all(range => range is none)),
    "delete needs ranges or a label, or else --all by itself"

pub Arguments is cli.Cli { folder as "FOLDER", command as "COMMAND" }
Create is cli.Cli
Measured is cli.Cli
Update is cli.Cli

Search is cli.Cli {
  acidity as "--acidity RANGE",
  clay as "--clay RANGE",
  phosphorus as "--phosphorus RANGE",
  depth as "--depth RANGE"
}

Delete is cli.Cli {
  acidity as "--acidity RANGE",
  clay as "--clay RANGE",
  phosphorus as "--phosphorus RANGE",
  depth as "--depth RANGE"
}

pub fn Measured.sample(self, argument: Str) -> Sample {
  typed = system.raw_name_bytes(argument)
  label = typed.utf8() else fail InvalidSample.label_not_utf8
  results = [@acidity, @clay, @phosphorus]
  sample.parse(label, @depth, measurement => results[Int(measurement)]).into_sample()
}

pub fn Update.naming(self) -> Naming {
  if @each { :each_sample } else { :only_sample }
}

pub fn Search.query(self) -> Query { query_of([@acidity, @clay, @phosphorus, @depth], @label) }
pub fn Delete.query(self) -> Query { query_of([@acidity, @clay, @phosphorus, @depth], @label) }

fn query_of(ranges: [Range?; sample.axis_count], label: Text?) -> Query {
  var low = block.everything.low, high = block.everything.high
  for axis, given in ranges {
    if given is some(range) { (low[axis], high[axis]) = (range.low, range.high) }
  }

  Query { ranges: Block { low, high }, label: label.map(text => Text(text.trim())) }
}
