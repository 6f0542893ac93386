# Reviews

## 2027-01-08, of 28c02e2
One bug was found, and it loses data.

### What was tried
- 585 random histories of 40 imports, deletions and updates, with `--each` and without, against a
  separate model. They had blanks, ties, the ends of the scales, odd labels, all four separators and
  capacities from 1 to 16. Samples, counts, refusals, buckets read and lines all agreed.
- Odd sheets and options, a search piped into `import` and `update`, one grid's folder inside
  another's, links, a file size limit, full or closed output, and six writers at once.
- 150 kills of `update --each`, one after another on the same grid. Each was all or nothing.
- 1,500 files that were cut, had a bit flipped, or mixed two moments. Each search reported damage or
  was right, except for the four in question 6.
- A file from the first release, a million samples in several shapes, and a folder or file that's
  replaced while a command runs.

### Bug: a change that's running when its folder is replaced overwrites the grid that's there now
`big.csv` has 1,000,000 ordinary samples, labeled `s0` and up, at depth 20. The pauses only have to
end after the command has opened its grid, and before it saves.

**A confirmed sample is lost, with no warning.** This happened in three runs out of three.

```sh
soilgrid data create
soilgrid data import big.csv & sleep 0.8
mv data old; soilgrid data create
soilgrid data add kept --depth 20    # added 1 sample
wait                                 # added 1,000,000 samples, exit 0
soilgrid data search --label kept    # found 0 samples
soilgrid data check                  # no damage found
soilgrid old show                    # 0 samples
```

**Another grid is destroyed, and the confirmed update is lost too.** NOTES.md allows the folder to
be a link. Here `A` holds `big.csv`, `B` holds 3,000 other samples, and `cur` is a link to `A`.

```sh
printf 'label,depth,clay\ns1,20,33\ns2,20,33\ns3,20,33\n' > u.csv
soilgrid cur update u.csv & sleep 0.1
ln -sfn B cur
wait                            # updated 3 samples, exit 0
soilgrid B search               # B is damaged: page 3 fails its checksum, exit 3
soilgrid A search --label s1    # still has its old clay
```

Moving a backup onto `grid.pages` during that update does the same: the update is confirmed, and the
restored file is damaged. During an import, the restored backup was silently overwritten.

**The right answer:** the change is saved in the grid that it opened, or it fails without confirming.
Either way, the other grid keeps its samples. SPEC.md has a search return exactly the matching
samples, and NOTES.md's rule 2 says that a confirmed change is never lost.

### For the owner to decide
Each of these was seen. The first, the fifth and the sixth are gaps that README.md or NOTES.md names.

1. **Should an import with many blanks work at the default capacity?** It can take minutes and
   gigabytes, which is well beyond NOTES.md's table. Each sample here had just one of its three
   results, at random (pH 4 to 7, clay 5 to 80 or phosphorus 0 to 50), and a depth of 20, 40 or 60.
   300,000 took 34 s and made a 646 MB file. A million were stopped after 97 s, at 7 GB of memory.
   With `--capacity 1024` they took 5 s, but that has to be chosen at `create`.
2. **Should `update` warn of a column that it ignores?** A sheet headed
   `label,depth,acidity,phosphorous` gave `updated 1 sample` and exit 0, and left phosphorus as it
   was. So did `clay (%)` beside `acidity`. `import` would refuse those headings. Also, two lone `"`
   ditto marks in a notes column read as one quoted cell, so the second one's row is silently skipped.
3. **Should results that come later be indexed?** A million samples were imported without clay, and
   then given it by one `update`. No clay line was drawn, so `search --clay 70` read all 11,341
   buckets, against 282 when clay was imported with them. The answer was right, and took 0.2 s.
4. **Should a change get its turn between searches?** While two loops kept searching a million
   samples, one `add` waited 68 s, until the loops were stopped.
5. **Should `update --each` say which rows named several samples?** It gave a row's clay to an old
   value that had been imported again, and missed two repeat tests whose labels only looked the same
   (a combining tilde, and a no-break space). Also, a repeat test with the very same results is
   skipped on import, and a row that would make two the same refuses the sheet, as NOTES.md asks.
6. **Is it enough that only `check` finds some pages that are out of date?** In a file from before
   stamps, one old page brought a deleted sample back, with exit 0. In a current file whose first
   part was from before an update, four searches gave the earlier answer, with exit 0.

`--each --each` is accepted, though README.md says that an option can be given once. It does no harm.

## 2027-01-08, of 752b3fc
The code is the same as in the review above, so its bug is still open. This one looked elsewhere, and
found two more bugs. The first loses data, and the second is very unlikely to be met.

### What was tried
- 6,489 real faults in the built program, by `strace`: four errors and three signals at each file
  call of `create`, `import`, `update` and `delete`, with a leftover journal and without. Each change
  was all or nothing, was kept if confirmed, and could be run again.
- 616 random histories against a separate model, each begun by an earlier build (59660b4 or 9985621)
  and carried on by this one. They had kills, full disks, labels of up to 5 KB and capacities up to
  500. All agreed, and both earlier builds refused to add to a file that this one had changed.
- A million samples: grown by 500 imports in seven orders, stored blank and then filled in, all
  updated at once, and deleted in bulk. Only a swollen directory was slow, as in question 8.
- Every Unicode character in a label, odd line ends and quotes, odd options to `delete`, odd folder
  names, links, and a `grid.pages` that's put beside a leftover journal while no command is running.

### Bug 1: a journal from another copy of the grid is trusted, and overwrites confirmed samples
A grid is copied to a laptop, and its file is later brought back. Meanwhile a change at the office
left a journal, as a full disk, a kill or Ctrl-C can. No two commands overlap. This happened in four
runs out of four.

```sh
soilgrid office create; soilgrid office import examples/farm.csv
cp -r office laptop
(ulimit -f 4; soilgrid office add first --depth 20) 2>&1 | cat   # saved in the journal
soilgrid laptop add kept --depth 20     # added 1 sample
mv laptop/grid.pages office/
soilgrid office search --label kept     # found 0 samples, exit 0
soilgrid office check                   # no damage found
soilgrid office add next --depth 20     # added 1 sample
grep -c kept office/grid.pages          # 0, though it was 1 before that add
```

With a million samples, and `first` and `kept` in different buckets, `check` did report damage, and
removing the journal would have cured it. But adding `next` to the bucket of `first` was confirmed,
and left `grid.pages` damaged for good, with `kept` unreadable. An unrelated grid's `grid.pages` was
hidden by the journal too.

**The right answer:** exit 3 with nothing written, since the pages hold a confirmed change that the
journal knows nothing of. The program does just that if the laptop made two changes, and not one.
NOTES.md's rule 7 says that a journal that's out of date is reported and never gives a wrong answer,
and rule 2 that a confirmed change is never lost.

### Bug 2: `--label` gets 128 private-use characters wrong
They're U+10FE80 to U+10FEFF. `add` and `import` store them properly.

```sh
soilgrid data create
soilgrid data add $'x\xf4\x8f\xbb\xa3' --depth 20    # added 1 sample
soilgrid data search --label $'x\xf4\x8f\xbb\xa3'    # found 0 samples
soilgrid data delete --label $'x\xe3'                # deleted 1 sample
```

**The right answer:** the search finds the sample, and the deletion leaves it, since NOTES.md says that
labels are compared byte for byte.

### For the owner to decide
Each of these was seen. They follow on from the six above.

7. **How should a backup be restored?** README.md doesn't say, and tells the user never to remove a
   journal. A `delete --all` of a million samples was stopped by Ctrl-C once its journal was saved,
   and the backup's `grid.pages` was moved back. `show` gave 0 samples, `check` found no damage, and
   the next `add` wiped the restored file. Unlike in bug 1, the program can't tell this from a crash.
   So README.md could say to restore into an empty folder, or a command could say when it uses a journal.
8. **Is it all right that deleting can nearly double the file?** A million samples with 40% of their
   results blank took 549 MB. `delete --depth 20` removed a third of them in 29 s, and left 1,016 MB.
   The file never shrinks. Five other deletions there took 12 to 28 s, against 0.4 s for typical samples.
9. **Should `search` and `delete` refuse a label that isn't UTF-8, as `add` does?** With `Talhão`
   stored, `delete --label` with that word in Latin-1 gave `deleted 0 samples`, and exit 0.
10. **Should a private grid's journal be private too?** With `grid.pages` at mode 600, a leftover
    journal had mode 644. It holds every sample of the buckets that were changed.

A folder written as `data/.` is refused as an invalid path, though `.` and `data/` work. It does no harm.
