# Notes

## Open questions about the spec
- **What identifies a sample?** The spec gives it no key. Here it has a label, which needn't be
  unique, since one core gives samples at several depths. Two samples with the same label and the
  same four measurements are one sample, so it's safe to repeat an import. A lab's repeat test
  that gives the very same results needs a label of its own, or it's skipped.
- **What about more samples with identical measurements than a bucket holds?** No line can divide
  them, so their bucket grows past its capacity. Refusing them would lose real data.
- **Which units?** Acidity is pH, clay is a percentage, phosphorus is in mg/dm³ and depth is in cm.
- **May a full bucket ever go undivided, to save space?** The spec says that it splits, so it does.
  But the directory has a cell for every combination of intervals, and it swells if the samples
  force many lines on every scale. Likely data can do that: measurements that rise and fall
  together, or a 0 entered for each test that wasn't run. A larger `--capacity` needs fewer lines,
  but can only be set by `create`. The cure would be overflow pages or a directory of two levels,
  and the spec describes neither. These imports were of made-up samples:

  | Samples | Capacity | Import | File |
  |-|-|-|-|
  | 1,000,000, with 40% of pH, clay and phosphorus entered as 0 | 128 | 14 s | 395 MB |
  | the same | 1,024 | 1 s | 26 MB |
  | 30,000 of the same | 4 | 20 s | 642 MB |
  | 1,000,000, tightly correlated, with ties at the ends of the scales | 128 | stopped at 40 s | |
  | the same | 1,024 | 1 s | 42 MB |
  | 100,000, correlated, with no such ties | 4 | 7 s | 452 MB |

- **Are labels that look alike the same label?** Here they're compared byte for byte, once ASCII
  spaces are dropped. So `--label Talhão` misses one whose ã is an a and a combining tilde, or that
  ends in a no-break space. Treating them alike would make some stored samples into one.
- **Is a file that's out of date as a whole damaged?** It can't be told from a restored backup, so
  it isn't. Page 0 says which version of each other page is current. If page 0 and every changed
  page that a search reads are all from one earlier moment, the search answers as of that moment.
  `check` reads every page, so it finds any that's from another.

## Rules that must always hold
1. A search gives me every sample in my ranges, once, and no other.
2. A change that was confirmed is never lost, and one that was cut short by a kill, a power cut or
   a failing disk happened completely or not at all.
3. The cells that share a bucket form one rectangular block. A merge that would break this is
   refused.
4. Splitting and merging buckets never loses, repeats or alters a sample.
5. Every dividing line is at a value that a stored sample had when the line was drawn.
6. A search reads only the buckets whose blocks touch my ranges, and tells me which it read.
7. A damaged file is reported, and never gives me a wrong answer. That includes a sound page or
   journal that's out of date, as a lost write or a copy taken during a change would leave.

## Other rules
- pH is from 0 to 14, clay is from 0 to 100, and nothing is negative. A third decimal place is
  refused, even a zero, since 1.200 may mean twelve hundred.
- A label has to be UTF-8, and can't be blank. Spaces around a label, or around a sample's number,
  are dropped.
- A search lists samples by label, and then by acidity, clay, phosphorus and depth.
- Labels aren't indexed, so `--label` by itself reads every bucket.
- A sample that's exactly on a line belongs above it.
- A new line goes on the scale with the fewest, among those where the bucket's samples differ. Once
  there are over 64 cells for each bucket, new lines keep to one scale, to hold the directory down.
- After a deletion, a bucket that lost samples merges with a neighbor if together they're at most
  70% full, or hold one sample. A line that no longer divides any buckets is erased. A line stays
  when the sample that it was drawn from is deleted.
- If a deletion has a merge refused, and leaves at most a quarter of the most samples that the grid
  has held since it was last drawn, the grid is drawn afresh from those that are left.
- The page file never shrinks. Freed pages are blanked, and used again.
- A grid file from before pages had stamps is read as it is, and each page gets its stamp when it's
  next written. Until then, a search doesn't notice an older copy of that page. To stamp them all,
  import what `search` prints into a new folder. Once a grid file has been changed, a build from
  before stamps refuses it as damaged.
- The folder may be a symbolic link, but `grid.pages` may not be one that leads out of it.
- A change waits for other commands on the same folder. Searches run side by side.
- If a change reaches the journal but not the pages, as on a full disk, it succeeds with a warning.
  If a command fails or is killed without confirming, it's safe to run it again.
