// These tests run the real main on a simulated machine.
import server/scenarios {
  CommandResult, check_all_or_nothing, check_concurrent, main_host, read_file_bytes, run_command,
  start_command, write_file,
}

const header = "label,acidity,clay,phosphorus,depth\n"

fn add_command(label: Str, values: [Str]) -> Text {
  "db add {label} --acidity {values[0]} --clay {values[1]} --phosphorus {values[2]} "
    + "--depth {values[3]}"
}

fn expect_output(command: Str, stdout: Str) {
  expect run_command(command) == CommandResult { stdout }
}

fn expect_refusal(command: Str, exit_code: Int, message: Str) {
  expect run_command(command) == CommandResult { exit_code, stderr: "soilgrid: {message}\n" }
}

// Runs a test's commands beside a grid file of three samples, in two buckets.
fn with_grid(scene: fn()) {
  scenarios.run(main, autostart: false, () => {
    expect_output("db create --capacity 2", "created an empty grid file\n")
    expect_output(add_command("c", ["6.1", "55", "30", "40"]), "added 1 sample\n")
    expect_output(add_command("a", ["4.5", "20", "3.5", "20"]), "added 1 sample\n")
    expect_output(
      add_command("b", ["5,2", "35", "12", "20"]),
      "added 1 sample, split 1 bucket, drew 1 line\n",
    )
    scene()
  })
}

test "a search prints the matching samples, and the buckets that it read" with scenarios {
  with_grid(() => {
    expect run_command("db search") == CommandResult {
      stdout: "{header}a,4.5,20,3.5,20\nb,5.2,35,12,20\nc,6.1,55,30,40\n",
      stderr: "found 3 samples, read 2 of 2 buckets\n",
    }

    expect run_command("db search --acidity 5.2.. --depth ..20 --buckets") == CommandResult {
      stdout: "{header}b,5.2,35,12,20\n",
      stderr: "found 1 sample, read 1 of 2 buckets\n"
        + "bucket 4: 1 of 2 samples in acidity 5.2.., clay none.., phosphorus none.., depth 0..\n",
    }

    expect run_command("db search --clay 20").stdout == "{header}a,4.5,20,3.5,20\n"
    expect run_command("db search --phosphorus 13..30").stdout == "{header}c,6.1,55,30,40\n"
    expect run_command("db search --label c").stdout == "{header}c,6.1,55,30,40\n"
    expect run_command("db search --label d").stdout == header
  })
}

test "samples with one label are listed by acidity, clay, phosphorus and depth" with scenarios {
  rows: List<Text> = [
    "a,1,9,9,9", "a,2,1,9,9", "a,2,2,1,9", "a,2,2,2,1", "a,2,2,2,10", "a,10,0,0,0", "b,0,0,0,0",
  ]
  scenarios.run(main, autostart: false, () => {
    _ = run_command("db create --capacity {each(2, 128)}")
    _ = run_command("db import -", input: "{header}{rows.reversed().join("\n")}\n")
    expect run_command("db search").stdout == "{header}{rows.join("\n")}\n"
  })
}

test "spaces around a label are dropped, wherever it's given" with scenarios {
  with_grid(() => {
    expect_output(
      add_command("' a '", ["4.5", "20", "3.5", "20"]),
      "added 0 samples, skipped 1 already stored\n",
    )
    expect run_command("db search --label ' c '").stdout == "{header}c,6.1,55,30,40\n"
    expect_output("db delete --label ' c '", "deleted 1 sample\n")
  })
}

test "a label that isn't UTF-8 is refused by add, as it is by import" with scenarios {
  latin_1 = concat(["Talh", [0xe3], "o"])
  with_grid(() => {
    write_file("in.csv", concat([header, latin_1, ",5,5,5,5\n"]))
    expect_refusal("db import in.csv", 2, "the CSV isn't UTF-8")
    expect_refusal(
      add_command(system.decode_file_name(latin_1), ["5", "5", "5", "5"]),
      2,
      "the label isn't UTF-8",
    )

    expect_output(add_command("Talhão", ["5", "5", "5", "5"]), "added 1 sample\n")
    expect run_command("db search --clay 5").stdout == "{header}Talhão,5,5,5,5\n"
  })
}

test "each option of search and delete is about its own measurement" with scenarios {
  option = each("--acidity 6.1", "--clay 55", "--phosphorus 30", "--depth 40")
  with_grid(() => {
    expect run_command("db search {option}").stdout == "{header}c,6.1,55,30,40\n"
    expect run_command("db delete --all {option}").exit_code == 2
    expect_output("db delete {option}", "deleted 1 sample\n")
    expect run_command("db search").stdout == "{header}a,4.5,20,3.5,20\nb,5.2,35,12,20\n"
  })
}

test "an option that's given twice is refused, since either value would be a guess" with scenarios {
  (command, option) = each(
    ("db delete --acidity 5.. --acidity ..5.5", "--acidity"),
    ("db delete --clay 30.. --depth 20 --clay=..40", "--clay"),
    ("db delete --label a --label b", "--label"),
    ("db search --depth 20 --depth 40", "--depth"),
    ("{add_command("d", ["5", "5", "5", "5"])} --phosphorus 6", "--phosphorus"),
    ("other create --capacity 2 --capacity 3", "--capacity"),
  )
  with_grid(() => {
    before = stored_pages()
    expect_refusal(command, 2, "{option} was given twice (see --help)")
    expect stored_pages() == before
  })
}

test "a sample that's added again is stored once" with scenarios {
  with_grid(
    () => expect_output(
      add_command("a", ["4.50", "20", "3,5", "20"]),
      "added 0 samples, skipped 1 already stored\n",
    )
  )
}

test "what a search prints can be imported, from a file or a pipe" with scenarios {
  with_grid(() => {
    printed = run_command("db search").stdout
    write_file("all.csv", printed)
    _ = run_command("copy create")
    expect_output("copy import all.csv", "added 3 samples\n")
    expect run_command("copy import -", input: printed).stdout
      == "added 0 samples, skipped 3 already stored\n"
    expect run_command("copy search").stdout == printed
  })
}

const rows_with_blanks: List<Text> = [
  "A,4.8,,,40\n", "A,5.1,,4,20\n", "B,5.6,38,,20\n", "B,5.6,38,0,20\n", "C,,,,20\n",
  "D,6,55,120,20\n",
]

// Runs a test's commands beside a grid file of those rows.
fn with_blanks(capacity: Capacity, scene: fn()) {
  scenarios.run(main, autostart: false, () => {
    _ = run_command("db create --capacity {capacity}")
    write_file(
      "lab.csv",
      "{header}A,5.1,,4,20\nA,4.8, ,,40\nB,5.6,38,0,20\nB,5.6,38,,20\nC,,,,20\nD,6,55,120,20\n"
        + "A,5.1,none,4,20\n,,,,\n",
    )
    imported = run_command("db import lab.csv")
    expect imported.stdout.starts_with("added 6 samples, skipped 1 already stored")
    scene()
  })
}

test "search and delete never take a blank for a number, or a number for a blank" with scenarios {
  cases: List<(Text, List<Int>)> = [
    ("--phosphorus ..6", [1, 3]),
    ("--phosphorus 0..", [1, 3, 5]),
    ("--phosphorus 0", [3]),
    ("--phosphorus none", [0, 2, 4]),
    ("--phosphorus none..0", [0, 2, 3, 4]),
    ("--phosphorus none..", [0, 1, 2, 3, 4, 5]),
    ("--acidity none", [4]),
    ("--clay ..40 --phosphorus none", [2]),
    ("--depth ..20", [1, 2, 3, 4, 5]),
  ]
  (options, matches) = each(cases)
  matching = matches.map(at => rows_with_blanks[at])
  with_blanks(each(1, 128), () => {
    expect run_command("db search {options}").stdout == header + matching.join("")
    expect run_command("db delete {options}").stdout.starts_with("deleted {matches.size} sample")
    expect run_command("db search").stdout
      == header + rows_with_blanks.filter(row => not matching.has(row)).join("")
    expect_output("db check", "no damage found\n")
  })
}

test "add stores a blank for an option that's left out or none, apart from 0" with scenarios {
  scenarios.run(main, autostart: false, () => {
    _ = run_command("db create --capacity 1")
    expect_output("db add a --depth 0", "added 1 sample\n")
    expect_output("db add a --clay none --depth 0", "added 0 samples, skipped 1 already stored\n")
    expect_output("db add a --clay 0 --depth 0", "added 1 sample, split 1 bucket, drew 1 line\n")
    expect run_command(
      "db add a {each("--clay 1", "--depth none", "--clay '' --depth 1")}"
    ).exit_code == 2
    expect run_command("db show").stdout.contains("\nclay lines: 0\n")
    expect run_command("db search --buckets") == CommandResult {
      stdout: "{header}a,,,,0\na,,0,,0\n",
      stderr: "found 2 samples, read 2 of 2 buckets\n"
        + "bucket 2: 1 of 1 sample in acidity none.., clay none, phosphorus none.., depth 0..\n"
        + "bucket 4: 1 of 1 sample in acidity none.., clay 0.., phosphorus none.., depth 0..\n",
    }

    expect run_command("db search --clay ..6").stderr == "found 1 sample, read 1 of 2 buckets\n"
  })
}

test "an update fills, replaces and blanks results, and can be run again" with scenarios {
  with_blanks(128, () => {
    write_file("late.csv", "label;depth;clay;phosphorus\nA;20,0;42,5;\nD;20;none;12\nC;20;;none\n")
    expect_output("db update late.csv", "updated 2 samples, 1 unchanged\n")
    updated = stored_pages()
    expect_output("db update late.csv", "updated 0 samples, 3 unchanged\n")
    expect stored_pages() == updated

    expect_output("db delete --clay ..40 --phosphorus none", "deleted 1 sample\n")
    expect run_command("db search").stdout
      == "{header}A,4.8,,,40\nA,5.1,42.5,4,20\nB,5.6,38,0,20\nC,,,,20\nD,6,,12,20\n"

    // An import never alters a sample, so the old values come back beside the new.
    expect_output("db import lab.csv", "added 3 samples, skipped 4 already stored\n")
    expect run_command("db search --label D").stdout == "{header}D,6,,12,20\nD,6,55,120,20\n"
  })
}

test "one bad row refuses a whole update" with scenarios {
  (row, reason) = each(
    ("B,20,5.9", "several stored samples have the label \"B\" and depth 20"),
    ("B,20,", "several stored samples have the label \"B\" and depth 20"),
    ("D,40,5.9", "no stored sample has the label \"D\" and depth 40"),
    ("E,20,", "no stored sample has the label \"E\" and depth 20"),
    ("C,20.0,5.5", "an earlier row already names the sample with the label \"C\" and depth 20"),
    (
      "D,20,15",
      "acidity has to be a pH from 0 to 14, with at most two decimal places, but it's \"15\"",
    ),
    (
      "D,none,5",
      "depth has to be 0 or more cm, with at most two decimal places, but it's \"none\"",
    ),
  )
  with_blanks(each(1, 128), () => {
    expect_update_refused(
      "db update -",
      "label,depth,acidity\nC,20,5.5\n{row}\n",
      "line 3: {reason}",
    )
  })
}

test "an update says how it reshaped the grid" with scenarios {
  with_more_to_import(() => {
    expect_output(
      Change.update.command,
      "updated 2 samples, split 1 bucket, drew 1 line, refused 1 merge that wouldn't be rectangular\n",
    )
  })
}

const repeat_tests = "A,4.8,,2,40\nA,5.1,,4,20\nA,5.3,,4.4,20\nB,5.6,38,9,20\nB,5.7,,9,20\n"
  + "B,5.9,41,10,20\nC,6,55,12,20\n"

// Runs a test's commands beside a grid file of those rows, and a sheet of their clay.
fn with_repeat_tests(capacity: Capacity, scene: fn()) {
  scenarios.run(main, autostart: false, () => {
    expect_output("db create --capacity {capacity}", "created an empty grid file\n")
    write_file("lab.csv", header + repeat_tests)
    expect run_command("db import lab.csv").stdout.starts_with("added 7 samples")
    write_file("clay.csv", "label;depth;clay\nA;20;42,5\nB;20;38\nC;20;55\n")
    scene()
  })
}

test "with --each, a row fills in all of a sample's repeat tests" with scenarios {
  command = each("db update clay.csv --each", "db update --each clay.csv")
  with_repeat_tests(128, () => {
    expect_update_refused(
      "db update -",
      "label,depth,clay\nC,20,50\nA,20,42\n",
      "line 3: several stored samples have the label \"A\" and depth 20",
    )

    expect_output(command, "updated 4 samples, 2 unchanged\n")
    updated = stored_pages()
    expect_output(command, "updated 0 samples, 6 unchanged\n")
    expect stored_pages() == updated

    expect run_command("db update --each -", input: "label,depth,acidity,phosphorus\nA,20,,none\n")
      == CommandResult { stdout: "updated 2 samples\n" }
    expect run_command("db search").stdout
      == "{header}A,4.8,,2,40\nA,5.1,42.5,,20\nA,5.3,42.5,,20\nB,5.6,38,9,20\nB,5.7,38,9,20\n"
        + "B,5.9,38,10,20\nC,6,55,12,20\n"
  })
}

fn expect_update_refused(command: Str, input: Str, message: Str) {
  before = stored_pages()
  expect run_command(command, input: input)
    == CommandResult { exit_code: 2, stderr: "soilgrid: {message}\n" }
  expect stored_pages() == before and read_file_bytes("db/grid.journal") is none
}

test "with --each, one bad row still refuses a whole update" with scenarios {
  (rows, message) = each(
    ("B,40,30", "line 3: no stored sample has the label \"B\" and depth 40"),
    ("E,20,", "line 3: no stored sample has the label \"E\" and depth 20"),
    (
      "C,20,31\nB,20.0,30",
      "line 4: an earlier row already names the sample with the label \"B\" and depth 20",
    ),
    (
      "A,20,101",
      "line 3: clay has to be a percentage from 0 to 100, with at most two decimal places, "
        + "but it's \"101\"",
    ),
  )
  with_repeat_tests(each(1, 128), () => {
    expect_update_refused("db update - --each", "label,depth,clay\nB,20,30\n{rows}\n", message)
  })
}

// B's first two tests have the same phosphorus. The last row would change only the second of them.
test "with --each, a row that would make two samples identical is refused" with scenarios {
  results = each("6,40,", "none,none,", "6,40,8", "5.6,38,")
  with_repeat_tests(each(1, 128), () => {
    expect_update_refused(
      "db update - --each",
      "{header}C,,50,,20\nB,{results},20\n",
      "line 3: this would make two stored samples with the label \"B\" and depth 20 identical, "
        + "so one would be lost",
    )
  })
}

test "with --each, samples may end up alike in all but one result, label or depth" with scenarios {
  with_repeat_tests(each(1, 128), () => {
    rows = "A,6,,2,40\nA,6,,,20\nB,6,,2,20\nC,6,38,2,20\n"
    expect run_command("db update - --each", input: header + rows).stdout
      .starts_with("updated 7 samples")
    expect run_command("db search").stdout
      == "{header}A,6,,2,40\nA,6,,4,20\nA,6,,4.4,20\nB,6,,2,20\nB,6,38,2,20\nB,6,41,2,20\n"
        + "C,6,38,2,20\n"
    expect_output("db check", "no damage found\n")
  })
}

test "update's help describes --each" with scenarios {
  scenarios.run(main, autostart: false, () => {
    expect run_command("db update --help").stdout.contains("every sample with its label and depth")
  })
}

test "an import with a bad row stores nothing" with scenarios {
  with_grid(() => {
    write_file("in.csv", "{header}d,5,5,5,5\n,5,5,5,5\n")
    expect_refusal("db import in.csv", 2, "line 3: the label is blank")
    expect_refusal("db import none.csv", 1, "none.csv: no such file or folder")
    expect run_command("db search --label d").stdout == header
  })
}

test "delete removes what a search would find, and sparse buckets merge" with scenarios {
  with_grid(() => {
    expect_output("db delete --label a --depth 40", "deleted 0 samples\n")
    expect_output("db delete --depth ..20", "deleted 2 samples, made 1 merge, erased 1 line\n")
    expect run_command("db search") == CommandResult {
      stdout: "{header}c,6.1,55,30,40\n",
      stderr: "found 1 sample, read 1 of 1 bucket\n",
    }
  })
}

test "deleting everything takes --all, by itself" with scenarios {
  with_grid(() => {
    expect run_command("db delete").exit_code == 2
    expect run_command("db delete --all --clay 20").exit_code == 2
    expect_output("db delete --all", "deleted 3 samples, made 1 merge, erased 1 line\n")
  })
}

test "show prints the counts and the lines" with scenarios {
  with_grid(
    () => expect_output(
      "db show",
      "3 samples in 2 buckets of capacity 2, over 2 cells\n"
        + "acidity lines: 5.2\nclay lines: none\nphosphorus lines: none\ndepth lines: none\n",
    )
  )
}

test "damage to any page is reported, and gives no answer" with scenarios {
  with_grid(() => {
    expect_output("db check", "no damage found\n")
    var pages = stored_pages()
    number = each(0..pages.size / page.page_size)
    at = number * page.page_size + 20
    is_cut = each(true, false)
    if is_cut { pages.truncate(at) } else { pages[at] ^= 1 }
    write_file("db/grid.pages", pages)
    for command in ["db check", "db search"] { expect_refusal_as_damaged(command) }
  })
}

// What the first release wrote for `with_grid`'s samples. Its pages have no stamps.
const unstamped_pages: [u8] = embed "golden/unstamped.pages"

fn stored_pages() -> List<u8> {
  read_file_bytes("db/grid.pages") else panic("the grid was created")
}

test "a grid file from before there were stamps can be read and changed" with scenarios {
  with_grid(() => {
    write_file("db/grid.pages", unstamped_pages)
    expect_output("db check", "no damage found\n")
    expect_output("db delete --label c", "deleted 1 sample\n")
    expect_output("db check", "no damage found\n")
    expect run_command("db search").stdout == "{header}a,4.5,20,3.5,20\nb,5.2,35,12,20\n"
  })
}

// What the last release before blanks wrote for these rows, in buckets of capacity 2.
const pages_before_blanks: [u8] = embed "golden/before_blanks.pages"
const rows_before_blanks = "a,0,0,0,0\nb,0.01,0,4,20\nc,0.01,30,0,20\nd,0.01,30,8,40\n"

test "a grid file from before blanks keeps its zeros, and its blocks reach none" with scenarios {
  with_grid(() => {
    write_file("db/grid.pages", pages_before_blanks)
    expect_output("db check", "no damage found\n")
    expect run_command("db search --buckets") == CommandResult {
      stdout: "{header}{rows_before_blanks}",
      stderr: "found 4 samples, read 3 of 3 buckets\n"
        + "bucket 2: 1 of 1 sample in acidity none..0, clay none.., phosphorus none.., depth 0..\n"
        + "bucket 4: 1 of 1 sample in acidity 0.01.., clay none..29.99, phosphorus none.., "
        + "depth 0..\n"
        + "bucket 5: 2 of 2 samples in acidity 0.01.., clay 30.., phosphorus none.., depth 0..\n",
    }

    expect run_command("db search --{each("acidity", "clay", "phosphorus")} none").stdout == header
  })
}

test "a grid file from before blanks takes them" with scenarios {
  with_grid(() => {
    write_file("db/grid.pages", each(pages_before_blanks, unstamped_pages))
    before = run_command("db search").stdout
    rows = "x,,,,0\ny,7,,0,20\nz,7,50,,20\n"
    expect run_command("db import -", input: header + rows).exit_code == 0
    expect run_command("db search").stdout == before + rows
    expect run_command("db search --acidity 0.. --clay 0.. --phosphorus 0..").stdout == before
    expect_output("db check", "no damage found\n")
  })
}

test "a grid file from before blanks takes updates" with scenarios {
  with_grid(() => {
    write_file("db/grid.pages", pages_before_blanks)
    write_file("late.csv", "label,depth,acidity,clay\nc,20,none,\nb,20,,none\n")
    expect_output("db update late.csv", "updated 2 samples\n")
    expect run_command("db search").stdout
      == "{header}a,0,0,0,0\nb,0.01,,4,20\nc,,30,0,20\nd,0.01,30,8,40\n"
    expect_output("db check", "no damage found\n")
  })
}

test "a sound page that's out of date is reported, and gives no answer" with scenarios {
  with_more_to_import(() => {
    if each(true, false) { write_file("db/grid.pages", unstamped_pages) }
    earlier = stored_pages().chunks(page.page_size).map(image => copy image)
    _ = run_command(each(Change.all).command)
    later = stored_pages().chunks(page.page_size).map(image => copy image)
    for number, image in earlier {
      if image == later[number] { continue }
      var mixed = copy later
      mixed[number] = image
      write_file("db/grid.pages", mixed.join([]))
      expect_refusal_as_damaged("db check")

      // A search doesn't read the free pages, which are blank.
      if later[number].load_le16(8) > 0 { expect_refusal_as_damaged("db search") }
    }
  })
}

fn expect_refusal_as_damaged(command: Str) {
  result = run_command(command)
  expect result.exit_code == 3 and result.stdout == ""
  expect result.stderr.starts_with("soilgrid: db is damaged: page ")
}

test "a change that only reaches the journal succeeds with a warning, and is kept" with scenarios {
  with_grid(() => {
    main_host().edit_disk(disk => disk.max_file_size = 4095)
    expect run_command("db delete --label c") == CommandResult {
      stdout: "deleted 1 sample\n",
      stderr: "soilgrid: this is saved in the journal, and the next change will finish copying it: "
        + "db/grid.pages: it's too large\n",
    }

    main_host().edit_disk(disk => disk.max_file_size = 1 << 30)
    expect run_command("db search --acidity 5.2..").stdout == "{header}b,5.2,35,12,20\n"
    expect_output("db check", "no damage found\n")

    // Even a change that finds nothing to do finishes the copy.
    expect_output("db delete --label c", "deleted 0 samples\n")
    expect read_file_bytes("db/grid.journal") is none
    expect run_command("db search --acidity 5.2..").stdout == "{header}b,5.2,35,12,20\n"
  })
}

test "searches run side by side, and a change waits for them" with scenarios {
  with_grid(() => {
    reader = io.lock("db/", shared: true)
    expect run_command("db search --label c").stdout == "{header}c,6.1,55,30,40\n"
    writer = start_command("db delete --label c")
    expect writer.wait_for_exit(1m) is none
    _ = take reader
    expect writer.wait_for_exit(1m) == 0
  })
}

test "mistakes are refused" with scenarios {
  with_grid(() => {
    expect_refusal("db create", 1, "db already has a grid file")
    expect_refusal("other search", 1, "other has no grid file. Run create first")
    expect_refusal(
      add_command("d", ["15", "1", "1", "1"]),
      2,
      "acidity has to be a pH from 0 to 14, with at most two decimal places, but it's \"15\"",
    )
    expect_refusal(add_command("' '", ["5", "1", "1", "1"]), 2, "the label is blank")
    expect run_command("db search --clay 6..5").exit_code == 2
    expect run_command("other create --capacity 0").exit_code == 2
  })
}

test "none is refused for depth, and after the dots" with scenarios {
  command = each("search", "delete")
  with_grid(() => {
    for range in ["none", "none..", "none..20"] {
      expect_refusal(
        "db {command} --depth {range}",
        2,
        "--depth: can't be none, since no depth is blank (see --help)",
      )
    }

    expect run_command("db {command} --clay ..none").exit_code == 2
  })
}

test "a reader that goes away ends the tool with 141" with scenarios {
  with_grid(() => {
    process = start_command("db search")
    process.close_output()
    expect process.wait_for_exit(1m) == 141
  })
}

// Between them, these split, draw, merge and erase.
table Change | command: Str {
  add        | "db add d --acidity 7 --clay 60 --phosphorus 1 --depth 10"
  import     | "db import more.csv"
  update     | "db update late.csv"
  delete     | "db delete --depth 20"
}

fn with_more_to_import(scene: fn()) {
  with_grid(() => {
    write_file("more.csv", "{header}e,4,70,9,20\nf,4.1,10,2,60\ng,6.5,42,80,20\n")
    write_file("late.csv", "label,depth,acidity,clay\na,20,6,none\nb,20,,36\n")
    scene()
  })
}

const state_commands: List<Text> = [
  "db search",
  "db search --acidity 4.1..6.1",
  "db show",
  "db check",
]

test "whatever fails, a change happens completely or not at all" with scenarios {
  change = each(Change.all)
  with_more_to_import(() => check_all_or_nothing(change.command, reads: state_commands))
}

test "whatever fails, an update with --each changes all its samples or none" with scenarios {
  with_repeat_tests(
    2,
    () => check_all_or_nothing("db update clay.csv --each", reads: state_commands),
  )
}

test "whatever fails, a grid file is created completely or not at all" with scenarios {
  scenarios.run(
    main,
    autostart: false,
    () => check_all_or_nothing("db create", reads: state_commands),
  )
}

test "two commands at once act as if one ran after the other" with scenarios {
  (first, second) = each(
    (Change.add.command, Change.import.command),
    (Change.import.command, Change.delete.command),
    (Change.delete.command, "db search"),
    (Change.update.command, "db search"),
    (Change.update.command, Change.update.command),
    (Change.update.command, Change.delete.command),
    (Change.update.command, "db add a --depth 20"),
    ("db search", Change.import.command),
  )
  with_more_to_import(() => check_concurrent(first, second, reads: state_commands))
}

// If the first `add` runs before the update, the update is refused. The second is filled in.
test "an update with --each and another command act as if one ran after the other" with scenarios {
  other = each(
    "db add A --acidity 5.1 --clay 40 --phosphorus 4 --depth 20",
    "db add A --acidity 5.2 --depth 20",
    "db update clay.csv --each",
    "db search",
  )
  with_repeat_tests(
    2,
    () => check_concurrent("db update clay.csv --each", other, reads: state_commands),
  )
}
