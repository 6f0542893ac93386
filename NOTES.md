# Notes

## Open questions about the spec
- What should `update --each` do with a row that would make two of its samples the same, as when they
  differ only in clay and the row gives clay? Two such samples are one, so a test would be lost,
  against rule 8. For now the whole update is refused, with exit 2 and the row's line. Should it keep
  just one of them instead, and say so?

## Rules that must always hold
1. A search gives me every sample in my ranges, once, and no other. No search or deletion takes a
   blank for a number, or a number for a blank.
2. A change that was confirmed is never lost, and one that was cut short by a kill, a power cut or
   a failing disk happened completely or not at all. No search sees half of one. An update is one
   change.
3. The cells that share a bucket form one rectangular block. A merge that would break this is
   refused.
4. Splitting and merging buckets never loses, repeats or alters a sample.
5. Every dividing line is at a value that a stored sample had when the line was drawn.
6. A search reads only the buckets whose blocks touch my ranges, and tells me which it read.
7. A damaged file is reported, and never gives me a wrong answer. That includes a sound page or
   journal that's out of date, as a lost write or a copy taken during a change would leave.
8. An update changes just the results that its sheet gives, and never adds, loses or repeats a
   sample.
9. When an update succeeds, with `--each` or without, every sample that a row names has the results
   that the row gives.
10. A row's results never go to a sample with another label or depth.

## Other rules
- A label needn't be unique. Two samples with the same label and the same four measurements are one
  sample, where a blank equals a blank and never 0. So a repeat test with the very same results needs
  a label of its own, or it's skipped.
- Labels are compared byte for byte, once ASCII spaces are dropped. So `--label Talhão` misses one
  whose ã is an a and a combining tilde, or that ends in a no-break space.
- `none` is written in lower case. `add` refuses an empty value, as in `--clay ''`.
- A sheet's row is skipped if all its cells are empty or spaces, however many it has, and even above
  the header. A cell in an ignored column counts too.
- An update's row has to name one stored sample, or with `--each` at least one, even if it gives no
  result.
- pH is from 0 to 14, clay is from 0 to 100, and nothing is negative. A third decimal place is
  refused, even a zero, since 1.200 may mean twelve hundred.
- A label has to be UTF-8, and can't be blank. Spaces around a label, or around a sample's number,
  are dropped.
- A search lists samples by label, and then by acidity, clay, phosphorus and depth.
- Labels aren't indexed, so `--label` by itself reads every bucket.
- A sample that's exactly on a line belongs above it.
- No line can divide samples with identical measurements, so their bucket grows past its capacity.
- A new line goes on the scale with the fewest, among those where the bucket's samples differ. Once
  there are over 64 cells for each bucket, new lines keep to one scale, to hold the directory down.
- After a deletion, a bucket that lost samples merges with a neighbor if together they're at most
  70% full, or hold one sample. A line that no longer divides any buckets is erased. A line stays
  when the sample that it was drawn from is deleted.
- An update moves all its samples before any bucket merges. A bucket has then lost a sample if it
  covers that sample's old results and not its new ones, and merges as after a deletion.
- If a deletion or an update has a merge refused, and leaves at most a quarter of the most samples
  that the grid has held since it was last drawn, the grid is drawn afresh from those that are left.
- The page file never shrinks. Freed pages are blanked, and used again.
- A grid file from before pages had stamps is read as it is, and each page gets its stamp when it's
  next written. Until then, a search doesn't notice an older copy of that page. To stamp them all,
  import what `search` prints into a new folder. Once a grid file has been changed, a build from
  before stamps refuses it as damaged.
- A grid file from before blanks is read as it is, and its blocks that started at 0 reach down to
  `none`. Once it has been changed, a build from before blanks refuses it as damaged.
- A file that's out of date as a whole can't be told from a restored backup, so it isn't damaged. If
  page 0 and every changed page that a search reads are all from one earlier moment, the search
  answers as of that moment. `check` reads every page, so it finds any that's from another.
- The folder may be a symbolic link, but `grid.pages` may not be one that leads out of it.
- A change waits for other commands on the same folder. Searches run side by side.
- If a change reaches the journal but not the pages, as on a full disk, it succeeds with a warning.
  If a command fails or is killed without confirming, it's safe to run it again.
- The directory has a cell for every combination of intervals, and it swells if the samples force
  many lines on every scale. Likely data can do that: measurements that rise and fall together, or
  many results that are blank or 0. A larger `--capacity` needs fewer lines, but can only be set by
  `create`. These imports were of made-up samples:

  | Samples | Capacity | Import | File |
  |-|-|-|-|
  | 1,000,000, with 40% of pH, clay and phosphorus blank, or 0 | 128 | 14 s | 395 MB |
  | the same | 1,024 | 1 s | 26 MB |
  | 30,000 of the same | 4 | 20 s | 642 MB |
  | 1,000,000, tightly correlated, with ties at the ends of the scales | 128 | stopped at 40 s | |
  | the same | 1,024 | 1 s | 42 MB |
  | 100,000, correlated, with no such ties | 4 | 7 s | 452 MB |

  In a file as swollen as the first, updating 10,000 samples takes about 2 s, or 4 s if that erases
  a line, since the whole directory is then copied.
