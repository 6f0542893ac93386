# Reviews

## 2027-01-08, of 28c02e2
One bug was found, and it loses data.

### What was tried
- 585 random histories of 40 imports, deletions and updates, with `--each` and without, against a
  separate model. They had blanks, ties, the ends of the scales, odd labels, all four separators and
  capacities from 1 to 16. Samples, counts, refusals, buckets read and lines all agreed.
- Odd sheets and options, a search piped into `import` and `update`, one grid's folder inside
  another's, links, a file size limit, full or closed output, and six writers at once.
- 150 kills of `update --each`, one after another on the same grid. Each was all or nothing.
- 1,500 files that were cut, had a bit flipped, or mixed two moments. Each search reported damage or
  was right, except for the four in question 6.
- A file from the first release, a million samples in several shapes, and a folder or file that's
  replaced while a command runs.

### Bug: a change that's running when its folder is replaced overwrites the grid that's there now
`big.csv` has 1,000,000 ordinary samples, labeled `s0` and up, at depth 20. The pauses only have to
end after the command has opened its grid, and before it saves.

**A confirmed sample is lost, with no warning.** This happened in three runs out of three.

```sh
soilgrid data create
soilgrid data import big.csv & sleep 0.8
mv data old; soilgrid data create
soilgrid data add kept --depth 20    # added 1 sample
wait                                 # added 1,000,000 samples, exit 0
soilgrid data search --label kept    # found 0 samples
soilgrid data check                  # no damage found
soilgrid old show                    # 0 samples
```

**Another grid is destroyed, and the confirmed update is lost too.** NOTES.md allows the folder to
be a link. Here `A` holds `big.csv`, `B` holds 3,000 other samples, and `cur` is a link to `A`.

```sh
printf 'label,depth,clay\ns1,20,33\ns2,20,33\ns3,20,33\n' > u.csv
soilgrid cur update u.csv & sleep 0.1
ln -sfn B cur
wait                            # updated 3 samples, exit 0
soilgrid B search               # B is damaged: page 3 fails its checksum, exit 3
soilgrid A search --label s1    # still has its old clay
```

Moving a backup onto `grid.pages` during that update does the same: the update is confirmed, and the
restored file is damaged. During an import, the restored backup was silently overwritten.

**The right answer:** the change is saved in the grid that it opened, or it fails without confirming.
Either way, the other grid keeps its samples. SPEC.md has a search return exactly the matching
samples, and NOTES.md's rule 2 says that a confirmed change is never lost.

### For the owner to decide
Each of these was seen. The first, the fifth and the sixth are gaps that README.md or NOTES.md names.

1. **Should an import with many blanks work at the default capacity?** It can take minutes and
   gigabytes, which is well beyond NOTES.md's table. Each sample here had just one of its three
   results, at random (pH 4 to 7, clay 5 to 80 or phosphorus 0 to 50), and a depth of 20, 40 or 60.
   300,000 took 34 s and made a 646 MB file. A million were stopped after 97 s, at 7 GB of memory.
   With `--capacity 1024` they took 5 s, but that has to be chosen at `create`.
2. **Should `update` warn of a column that it ignores?** A sheet headed
   `label,depth,acidity,phosphorous` gave `updated 1 sample` and exit 0, and left phosphorus as it
   was. So did `clay (%)` beside `acidity`. `import` would refuse those headings. Also, two lone `"`
   ditto marks in a notes column read as one quoted cell, so the second one's row is silently skipped.
3. **Should results that come later be indexed?** A million samples were imported without clay, and
   then given it by one `update`. No clay line was drawn, so `search --clay 70` read all 11,341
   buckets, against 282 when clay was imported with them. The answer was right, and took 0.2 s.
4. **Should a change get its turn between searches?** While two loops kept searching a million
   samples, one `add` waited 68 s, until the loops were stopped.
5. **Should `update --each` say which rows named several samples?** It gave a row's clay to an old
   value that had been imported again, and missed two repeat tests whose labels only looked the same
   (a combining tilde, and a no-break space). Also, a repeat test with the very same results is
   skipped on import, and a row that would make two the same refuses the sheet, as NOTES.md asks.
6. **Is it enough that only `check` finds some pages that are out of date?** In a file from before
   stamps, one old page brought a deleted sample back, with exit 0. In a current file whose first
   part was from before an update, four searches gave the earlier answer, with exit 0.

`--each --each` is accepted, though README.md says that an option can be given once. It does no harm.
