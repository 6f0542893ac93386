# soilgrid

Stores soil samples in a grid file, and finds them by any mix of acidity (pH), clay (%), phosphorus
(mg/dm³) and depth (cm). Every change is journaled, and each search says which buckets it read.

Build it with `stet build -o tmp/soilgrid`, and put that on your PATH.

```console
$ soilgrid data create --capacity 4
created an empty grid file
$ soilgrid data import examples/farm.csv
added 12 samples, split 3 buckets, drew 3 lines
$ soilgrid data add Uberaba-02 --acidity 5,4 --phosphorus 11 --depth 20
added 1 sample
$ soilgrid data search --clay none
label,acidity,clay,phosphorus,depth
Uberaba-02,5.4,,11,20
found 1 sample, read 2 of 4 buckets
$ printf 'label,depth,clay\nUberaba-02,20,29\n' | soilgrid data update -
updated 1 sample
$ soilgrid data search --acidity ..5.2 --clay 30.. --depth 20 --buckets
label,acidity,clay,phosphorus,depth
Sorriso-01,4.6,42,3.1,20
Sorriso-02,5.1,38,8.4,20
found 2 samples, read 3 of 4 buckets
bucket 2: 1 of 4 samples in acidity none..5.69, clay none..41.99, phosphorus none.., depth 0..
bucket 5: 0 of 2 samples in acidity none..5.69, clay 42.., phosphorus none..3.09, depth 0..
bucket 6: 1 of 3 samples in acidity none..5.69, clay 42.., phosphorus 3.1.., depth 0..
$ soilgrid data show
13 samples in 4 buckets of capacity 4, over 8 cells
acidity lines: 5.7
clay lines: 42
phosphorus lines: 3.1
depth lines: none
$ soilgrid data delete --depth 40
deleted 5 samples, made 1 merge, erased 1 line
$ soilgrid data check
no damage found
```

- The first argument is the folder that holds the grid file. A bucket holds 128 samples by default.
- A range is `LOW..HIGH`, `LOW..`, `..HIGH` or one number, and includes its ends. `search` and
  `delete` also take `--label`, and `delete --all` removes everything. An option can be given once.
- A number has at most two decimal places, after a point or a comma.
- `import` reads UTF-8 CSV with commas or semicolons, or standard input for `-`. It finds the five
  columns by name, and ignores any others. One bad row stops the whole import. Empty rows are skipped.
- A search prints its samples on standard output, and the buckets that it read on standard error.
- The exit code is 1 for trouble with a file, 2 for invalid input and 3 for a damaged grid file.

## Blanks and updates
- Acidity, clay and phosphorus may be blank, which is never the same as 0. In `import`, leave the
  cell empty or write `none`. In `add`, leave the option out or give `none`. A search prints a blank
  as an empty cell, and sorts it first.
- A range of numbers never matches a blank. `--clay none` matches only blanks, `none..6` those and
  numbers up to 6, and `none..` everything.
- `update FILE` reads a sheet as `import` does, but needs only label, depth and one result's column.
  Each row names the one stored sample with its label and depth. A number fills or replaces a result,
  `none` makes it blank, and an empty cell leaves it alone. It's safe to run again.
- The whole update is refused if a row is invalid, or names no stored sample, several, or the same
  one as an earlier row.
- With `--each`, before or after FILE, a row names every stored sample with its label and depth, so
  it can fill in the clay of all of a soil's repeat tests. Each keeps its own results where the row
  gives none, and the summary counts samples, not rows. The other refusals still apply.
- `--each` also refuses the whole update if a row would make two of its samples identical, since one
  would be lost. That happens when they differ only in results that the row gives. Leave that row
  out, or delete one of the two. To keep that test, add it again under a label of its own.
- **Importing an old sheet again brings its old values back beside the new,** since `import` and
  `add` never alter a stored sample. `update` then refuses that label and depth until you delete one,
  while `update --each` takes the two for repeat tests.
- Grid files from before blanks need no conversion, and their zeros stay zeros. Once one has been
  changed, an earlier build refuses it as damaged.

## Size
A million typical samples import in about a second, using 190 MB of memory, and take 46 MB on disk.
Updating 10,000 of them takes under half a second, with `--each` too. Measurements that often tie,
are often blank or closely follow each other can cost ten times that, or much more, and so can a small
capacity like the example's. For those, use `--capacity 1024`. NOTES.md has figures.

## How it works
| Files in src/ | Job |
|-|-|
| scale, layout, directory | Lines cut each scale into intervals. The paged directory maps each cell to a bucket, and grows at its end. |
| block, bucket, divide | A bucket covers one block of cells. A full one separates its cells, or if it has only one, draws a line at its samples' median. |
| grid, removal, updating, audit | Inserting, searching, deleting, merging, updating and checking. |
| correction | Which samples an update's row names, and what it makes of them. |
| soundness, proofs/ | What it means for a grid to be right, and the lemmas. None of it is built. |
| page, journal, pager | `grid.pages` has checksummed 4 KB pages, and a stamp for each that says which version of it is current. A change is saved whole in `grid.journal`, and then copied to them. |
| main, arguments, sample, range, sheet, report | The command, and its input and output. |

After a crash, `grid.journal` may be left in the folder. It's part of the data, so don't remove it.

## What's proved
A grid is *sound* if each bucket covers one rectangular block, and the directory sends it exactly the
measurements in that block. A new grid is sound and empty. Starting from a sound grid:

- A search gives every stored sample that matches, once, and no other. They come in order of their
  labels, and then of their measurements.
- A search reports each bucket that it reads, and reads only those whose blocks touch its ranges.
- Adding stores the given samples and no others, though an exact repeat is kept only once. Deleting
  removes just the samples that match.
- An update succeeds only if each row names exactly one stored sample, or with `--each` at least one.
  Every sample that a row names then has the row's results, and is otherwise as it was. No sample with
  another label or depth gets them. No sample is added or lost, and no two become one.
- Whatever splits, merges or redrawing follow a change, the grid stays sound and keeps its samples.

Those proofs cover what one successful command does in memory. They take for granted that saved data
reads the same each time, and that a page which holds a bucket isn't handed out again. Reading your
options and your sheet, saving the result and printing it are only tested.

These are proved too:

- A range that doesn't start with `none` has no blank in it, and `none` by itself has no number.
- Each line is drawn at a value that one of the grid's samples has at the time.
- Two buckets merge only into a rectangular block that covers exactly what they covered. The two
  halves of a split block are never refused a merge for their shape.
- Saving keeps to a safe order. It doesn't succeed or alter `grid.pages` until the journal is saved,
  and doesn't remove the journal until what it wrote to `grid.pages` is on disk. That the whole change
  gets into the journal, and from there into `grid.pages`, is only tested.
- `search`, `show` and `check` write to no file.

**No proof covers a folder or `grid.pages` that's moved or replaced while a change is running.** That
can lose confirmed samples, or ruin the grid that took its place. See REVIEWS.md.

## What's only tested
- That a grid is saved and opened again as it was, and so that it's still sound for the next command.
  Generated inserts, updates, deletions, searches and reopenings are compared with a plain set, and
  scripts do so with 300,000 samples.
- That files from earlier builds open, and take blanks and updates. That an earlier build refuses a
  changed file was only tried by hand.
- What the proofs take for granted about saved data and pages. The pager is compared with a plain map.
- That a change, an update included, is all or nothing, and is kept once confirmed. A kill, a power
  cut and a failing disk are simulated at each file operation, and the built program is killed for real.
- Noticing damage: changed bytes, a cut file, pages that are out of date and an old journal. NOTES.md
  says what can't be noticed.
- That valid commands succeed, when buckets split and merge, which scale gets a line, when a grid is
  redrawn, and the counts that are printed.
- Commands that run at the same time.
- Reading `--each`, giving each measurement the range that you typed, and reading and printing numbers,
  blanks and CSV. That includes refusing an update's row that has an earlier row's label and depth.

## What's checked at run time
Each page that's read is checked against its checksum and its stamp, and each bucket against its
block. A journal is checked against its checksum, and for being older than the pages. `check` tests
the whole structure, including that the grid is sound.
