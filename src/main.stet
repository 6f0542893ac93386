// soilgrid FOLDER COMMAND
//
// Each command reads its input before it opens the grid, and prints after it has closed it. So a
// slow pipe never keeps another run waiting.
import cli
import io
import system
import ./arguments { Arguments, Search }
import ./bucket { Capacity, Query }
import ./correction { Corrections }
import ./directory
import ./grid { Grid }
import ./page { Damaged }
import ./pager { Presence }
import ./report
import ./sample { InvalidSample, Sample }
import ./sheet

// So every new line meets the rule there, that it's at a stored sample's value.
claim never uses directory.Directory.draw except [Grid.draw]

table Exit      | code: u8 {
  file_trouble  | 1
  invalid_input | 2
  damaged       | 3
}

// `note` is for standard error, so that a search's output is only CSV.
data Output { text: Text, note: Text? = none }

// Saves the grid's changes. Only then may the user be told `summary`.
fn commit(take changed: Grid, take summary: Text) -> Output {
  match changed.commit() {
    :in_place => Output { text: summary }
    :only_in_journal(reason) => Output {
      text: summary,
      note: "soilgrid: this is saved in the journal, and the next change will finish copying it: "
        + reason.unquoted(),
    }
  }
}

fn create(folder: Path, capacity: Capacity) -> Output {
  commit(grid.create(folder, capacity), "created an empty grid file\n")
}

fn add(folder: Path, take samples: List<Sample>) -> Output {
  var opened = grid.open(folder, :writing)
  given_count = samples.size
  new_count = opened.insert_all(samples)
  summary = report.added(new_count, given_count - new_count, opened.reshaping)
  commit(opened, summary)
}

fn update(folder: Path, corrections: Corrections) -> Output {
  var opened = grid.open(folder, :writing)
  updated = opened.update(corrections)
  summary = report.updated(updated.changed_count, updated.unchanged_count, opened.reshaping)
  commit(opened, summary)
}

fn delete(folder: Path, query: Query) -> Output {
  var opened = grid.open(folder, :writing)
  count = opened.remove(query)
  summary = report.deleted(count, opened.reshaping)
  commit(opened, summary)
}

fn search(folder: Path, options: Search) -> Output {
  claim never uses files except [files.read, io.lock]

  var opened = grid.open(folder, :reading)
  found = opened.search(options.query())
  Output {
    text: sheet.write(found.samples),
    note: report.searched(found, opened.bucket_count, options.buckets),
  }
}

fn show(folder: Path) -> Output {
  claim never uses files except [files.read, io.lock]

  Output { text: report.shape(grid.open(folder, :reading)) }
}

fn check(folder: Path) -> Output {
  claim never uses files except [files.read, io.lock]

  var opened = grid.open(folder, :reading)
  opened.audit()
  Output { text: "no damage found\n" }
}

fn read_input(file: Path?) -> List<u8> { io.reader_or_stdin(file).read_all() }

fn run(arguments: Arguments) {
  folder = arguments.folder.path()
  output = match arguments.command {
    :create(options) => create(folder, options.capacity)
    :add(label, measured) => add(folder, [measured.sample(label)])
    :import(file) => add(folder, sheet.read(read_input(file.path())))
    :update(file, options) =>
      update(folder, sheet.read_corrections(read_input(file.path()), options.naming()))
    :search(options) => search(folder, options)
    :delete(options) => delete(folder, options.query())
    :show => show(folder)
    :check => check(folder)
  }

  io.with_stdout(print => print(output.text))
  if output.note is some(note) { io.print_error(note) }
}

fn stop(exit: Exit, message: Str) -> u8 {
  io.report(exit.code, "soilgrid: {system.unquoted_line(message)}")
}

fn main() -> u8 {
  arguments = cli.read<Arguments>("soilgrid", reject_repeats: true) catch e { return cli.report(e) }
  folder = arguments.folder.text()
  run(arguments) catch failure {
    return match failure {
      InvalidSample(problem) => stop(:invalid_input, problem.message())
      sheet.InvalidSheet(problem) => stop(:invalid_input, problem.message)
      correction.Refusal(refusal) => stop(:invalid_input, refusal.message())
      Presence(:missing) => stop(:file_trouble, "{folder} has no grid file. Run create first")
      Presence(:exists) => stop(:file_trouble, "{folder} already has a grid file")
      io.Error(e) => stop(:file_trouble, e.unquoted())
      Damaged(damage) => stop(:damaged, "{folder} is damaged: {damage.what}")
    }
  }

  0
}
