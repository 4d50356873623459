# Notes

## Rules that must always hold
1. A pack is proposed only when its required files will be present at that step.
2. Following the plan leaves the drive with this month's whole lineup, also on a drive that ignores
   the case of A to Z. If I also delete what the report lists, in the report's order, nothing is
   aboard and no withdrawn title is playable.
3. I'm never told to delete a path that the lineup uses.
4. No other sequence does the plan's job in fewer bytes, and I'm told that none reaches the lineup
   only if none does. The job is the lineup with nothing withdrawn aboard. Only if no sequence does
   both, or I give `--by-hand`, is it the lineup alone, and only then am I sent to delete anything.
5. A title is called playable only if every one of its parts matches its manifest.
6. A pack that only half landed is never reported as landed, as far as the files can show.
7. The version label never overrides what the survey found.
8. A survey never changes the drive, apart from access times, which reading may update unless the
   drive is mounted read-only or with `noatime`.
9. `--delete-first` never changes the plan's packs, their order or the exit code.
10. I'm warned of a link before I'm told to delete or load through it. Rules 1 to 3 take it that I
    see to the link first.
11. A printed path to delete stands for that path and no other, within the limits that README.md
    gives for spaces.

## Other rules

### The survey
- A file that can't be read, or is a link or behind one, doesn't match, and doesn't stop the report.
  Files that no manifest names are ignored.
- A file is opened only if a manifest gives its size for that path. So one of another size, or one
  that packs only remove, isn't under "Needs a look" even if it can't be read.
- A path with a file, a pipe or a device in place of one of its folders is missing, and so counts as
  removed. Only "Needs a look" says why.
- A withdrawn part whose path can't be looked at is aboard, unless the lineup uses that path. If
  it's behind a link, it's the path that's listed for deleting, and not the link.

### Verdicts on packs
- A pack has *landed* if each of its changes is in effect or was undone by a later pack that left a
  trace, which is one that isn't reported as *not landed*. So where such a pack would have removed
  or replaced the missing half anyway, the earlier pack gets the benefit of the doubt. It's
  *superseded* if later packs undid all that could show whether it landed.
- A pack has *partly landed* if it isn't whole, but a file of its own is in place that no earlier or
  landed pack explains. For a pack that only removes, a file that's gone counts. A pack that was
  damaged after it landed looks the same.
- "Later" goes by `released`, so packs of one day don't excuse each other: one is reported as partly
  landed once its twin has replaced one of its files.
- A damaged file counts against the last pack that wrote it and left a trace, and no earlier one. A
  file that some pack adds isn't damaged. One that a manifest only requires, or has in a title, is
  an old edition to the packs of that day and later, so it counts against each that changes it. A
  file that no manifest lists is damaged, even if it's really an old edition that several packs
  failed to replace. The earlier ones are then reported as landed.
- Packs that bring the same files, such as a full refresh and the months that it sums up, are all
  reported as landed when those files are there.

### The plan
- The lineup is reached once all its titles are playable. Old files needn't be gone unless their
  title is in `withdrawn`. So a title that a pack only removes can stay playable with exit code 0,
  and a plan can even bring it back.
- A required file is present only if its size and hash match. Only `requires` limits the order of a
  plan, and `released` doesn't.
- A pack costs the whole size that its manifest gives, each time that it's applied, even if half of
  it is on the drive already.
- A plan takes it that the loader can write or clear a path even where the drive has a folder or a
  link there, or has a file or a link in place of its folder.

### The label
- The label is the file `VERSION` at the top of the drive, without a byte-order mark or the white
  space around it. One of over 4,096 bytes is reported as unreadable, which changes nothing else.
- The survey agrees with a label only on a drive that has the whole lineup. The label then has to be
  the lineup's `version`, or name a pack that's reported as *landed* while every pack of a later
  date is reported as *not landed*. Any other label there is called WRONG. While a withdrawn part is
  aboard, a label that the survey would agree with gets "WRONG: withdrawn titles are still aboard".
