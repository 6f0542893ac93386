# soilgrid

Stores soil samples in a grid file, and finds them by any mix of acidity (pH), clay (%), phosphorus
(mg/dm³) and depth (cm). Every change is journaled, and each search says which buckets it read.

Build it with `stet build -o tmp/soilgrid`, and put that on your PATH.

```console
$ soilgrid data create --capacity 4
created an empty grid file
$ soilgrid data import examples/farm.csv
added 12 samples, split 3 buckets, drew 3 lines
$ soilgrid data add Uberaba-02 --acidity 5,4 --clay 29 --phosphorus 11 --depth 20
added 1 sample
$ soilgrid data search --acidity ..5.2 --clay 30.. --depth 20 --buckets
label,acidity,clay,phosphorus,depth
Sorriso-01,4.6,42,3.1,20
Sorriso-02,5.1,38,8.4,20
found 2 samples, read 3 of 4 buckets
bucket 2: 1 of 4 samples in acidity 0..5.69, clay 0..41.99, phosphorus 0.., depth 0..
bucket 5: 0 of 2 samples in acidity 0..5.69, clay 42.., phosphorus 0..3.09, depth 0..
bucket 6: 1 of 3 samples in acidity 0..5.69, clay 42.., phosphorus 3.1.., depth 0..
$ soilgrid data show
13 samples in 4 buckets of capacity 4, over 8 cells
acidity lines: 5.7
clay lines: 42
phosphorus lines: 3.1
depth lines: none
$ soilgrid data delete --depth 40
deleted 5 samples, made 1 merge, erased 1 line
$ soilgrid data check
no damage found
```

- The first argument is the folder that holds the grid file. A bucket holds 128 samples by default.
- A range is `LOW..HIGH`, `LOW..`, `..HIGH` or one number, and includes its ends. `search` and
  `delete` also take `--label`, and `delete --all` removes everything.
- A number has at most two decimal places, after a point or a comma.
- `import` reads UTF-8 CSV with commas or semicolons, or standard input for `-`. It finds the five
  columns by name. One bad row stops the whole import.
- A search prints its samples on standard output, and the buckets that it read on standard error.
- The exit code is 1 for trouble with a file, 2 for invalid input and 3 for a damaged grid file.

A million samples import in about a second, using 190 MB of memory, and take 46 MB on disk.

## How it works
| Files in src/ | Job |
|-|-|
| scale, layout, directory | Lines cut each scale into intervals. The paged directory maps each cell to a bucket, and grows at its end. |
| block, bucket, divide | A bucket covers one block of cells. A full one separates its cells, or if it has only one, draws a line at its samples' median. |
| grid, removal, audit | Inserting, searching, deleting, merging and checking. |
| page, journal, pager | `grid.pages` has checksummed 4 KB pages, and a stamp for each that says which version of it is current. A change is saved whole in `grid.journal`, and then copied to them. |
| main, arguments, sample, range, sheet, report | The command, and its input and output. |

After a crash, `grid.journal` may be left in the folder. It's part of the data, so don't remove it.

## What's proved
- Two buckets merge only into a rectangular block that covers exactly what they covered, and the
  two halves of a split block are never refused for their shape.
- A bucket holds only samples that are inside its block. Splitting one or merging two loses, repeats
  and invents no sample.
- From each bucket that it reads, a search takes exactly the samples that match. On each scale, the
  intervals between a range's ends have every value in the range.
- The median that's chosen for a new line is one of the values that it was chosen from, and not the
  lowest.
- A commit writes no page until the journal is saved, and doesn't remove the journal until the page
  file has been synced. A search writes to no file.

## What's only tested
- That split and merged buckets are saved, and that the directory points each cell at the right one.
  So it's only tested that a whole search is exact and reads no needless bucket, and also that lines
  are drawn from the stored samples. Generated inserts, deletions and searches are compared with a
  plain set, and scripts do so with 300,000 samples.
- That a change is all or nothing, and is kept once confirmed. A kill, a power cut and a failing disk
  are simulated at each file operation, and the built program is killed for real.
- Commands that run at the same time, reading and printing numbers and CSV, and noticing damage.

At run time, each page and journal that's read is checked against its checksum, and each bucket
against its block. `check` tests the whole structure.
