# Notes

## Open questions about the spec
- **May a tie decide the exit code with `--by-hand`?** Of plans that tie, any may win, and yet no
  exit code is to change. But if one such plan leaves a withdrawn part aboard and another doesn't,
  the winner decides between 1 and 4. Here the exit code goes by the plan that's printed, so a
  change to the search can change it in such a tie.
- **Should spaces in a path be written out too?** Only what used to be dropped or replaced is, so a
  space at the end of a path is printed but can't be seen. There's one exception, for rule 14:
  before the warning in a list to delete, it would be lost in the gap, so there it's `\u0020`. A
  path that itself ends with two spaces and that warning's words would still read as a shorter one.

## Rules that must always hold
1. A pack is proposed only when its required files will be present at that step.
2. Following the plan leaves the drive with this month's whole lineup, also on a drive that ignores
   the case of A to Z.
3. No other sequence does the plan's job in fewer bytes, and I'm told that none reaches the lineup
   only if none does. The job is the lineup with nothing withdrawn aboard, or the lineup alone if no
   sequence does both or I give `--by-hand`.
4. A title is called playable only if every one of its parts matches its manifest.
5. A pack that only half landed is never reported as landed.
6. The version label never overrides what the survey found.
7. A survey never changes the drive.
8. After I follow a plan and delete what it lists, in the report's order, the drive has the whole
   lineup, nothing is aboard, and no withdrawn title is playable.
9. I'm never told to delete a path that the lineup uses.
10. Without `--by-hand`, I'm sent to delete only if no sequence of packs does it all.
11. With no withdrawn titles, every exit code is as it was before there was such a list. So is every
    report, except for which of two tied plans wins, the order of a plan's packs, the place of
    "Needs a look", the escapes in paths, and the lacking files that exit code 3 names.
12. `--delete-first` never changes the plan's packs, their order or the exit code.
13. I'm warned of a link before I'm told to delete or load through it.
14. A printed path to delete stands for that path and no other.

## Other rules
- The lineup is reached once all its titles are playable. Old files needn't be gone unless their
  title is in `withdrawn`. So a title that a pack only removes can stay playable with exit code 0,
  and a plan can even bring it back.
- A withdrawn part whose path can't be looked at is aboard, unless the lineup uses that path.
- A withdrawn path that's behind a link is listed for deleting, and the link isn't named in its
  place. Rules 1, 8 and 9 take it that the link is seen to first, since deleting through it deletes
  whatever it leads to.
- With `--delete-first`, a path to delete that a pack of the plan requires or adds is listed just
  once, under "Then delete by hand", even if a copy that's aboard today could be deleted both before
  and after. A turnaround that's cut short can leave it aboard.
- Withdrawn titles and their editions may have different contents for one path.
- A plan takes it that a pack's removal clears the path, even of a folder or a link.
- The list of withdrawn titles changes no pack's verdict.
- An older edition of a title in the lineup isn't playable: only the lineup's manifest counts.
- Rule 5 goes by what the files show. Where a later pack that left a trace would have removed or
  replaced the missing half anyway, nothing can tell, and the earlier pack gets the benefit. A pack
  left a trace unless it's reported as *not landed*.
- A pack has *landed* if each of its changes is in effect or was undone by a later pack. It's
  *superseded* if later packs undid all that could show whether it landed.
- A pack has *partly landed* if it isn't whole, but a file of its own is in place that no earlier or
  landed pack explains. For a pack that only removes, a file that's gone counts. A pack that was
  damaged after it landed looks the same.
- "Later" goes by `released`, so packs of one day don't excuse each other: one is reported as partly
  landed once its twin has replaced one of its files. The date doesn't limit the order of a plan:
  only `requires` does.
- A damaged file counts against the last pack that wrote it and left a trace, and no earlier one. A
  file that some pack adds isn't damaged. One that a manifest only requires, or has in a title, is
  an old edition to the packs of that day and later, so it counts against each that changes it.
- A file that no manifest lists is such damage, even if it's really an old edition that several
  packs failed to replace. The earlier ones are then reported as landed.
- Packs that bring the same files, such as a full refresh and the months that it sums up, are all
  reported as landed when those files are there.
- A required file is present only if its size and hash match.
- A pack costs the whole size that its manifest gives, each time that it's applied, even if half of
  it is on the drive already.
- The search is exact and has no time limit. It keeps loaders out meanwhile.
- Of plans with the same bytes, the one with the fewest packs wins, and of those, any may. If its
  packs do the job in the order of "Packs surveyed", they're listed in that order. Otherwise an
  older pack is put ahead of a newer neighbor wherever the plan still works that way.
- A file that can't be read, or is a link or behind one, doesn't match, and doesn't stop the report.
  Files that no manifest names are ignored.
- A file is opened only if a manifest gives its size for that path. So one of another size, or one
  that packs only remove, isn't under "Needs a look" even if it can't be read.
- A path with a file, a pipe or a device in place of one of its folders is missing, and so counts as
  removed. Only "Needs a look" says why.
- A plan takes it that the loader can write its files, even where the drive has a folder, or a file
  or a link in place of their folder.
- The label is the file `VERSION` at the top of the drive, without a byte-order mark or the white
  space around it. One of over 4,096 bytes is reported as unreadable, which changes nothing else.
- The survey agrees with a label only on a drive that has the whole lineup. The label then has to be
  the lineup's `version`, or name a pack that's reported as *landed* while every pack of a later
  date is reported as *not landed*. Any other label there is called WRONG. While a withdrawn part is
  aboard, a label that the survey would agree with gets "WRONG: withdrawn titles are still aboard".
- The manifests' formats are those in README.md.
- Manifests are refused for an unknown field, a path with an empty, `.` or `..` component, a path
  that's used as both a file and a folder, or naming `VERSION` or a path below it, in upper or lower
  case. So is a pack that adds and removes one path, a title with no parts, and a lineup with no
  titles or with two contents for one path.
- In packs/, names that are hidden or don't end in .json are skipped, so subfolders aren't read. A
  link that leads out of packs/ is refused.
- Rule 7 leaves out access times, which reading may update unless the drive is mounted read-only or
  with `noatime`.
