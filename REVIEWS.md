# Reviews

## 2027-01-07, of commit 10927aa
Two bugs were found, and both have to do with withdrawn titles.

### What was tried
- 5,000 small random drives and catalogs, with and without each option, against a separate
  exhaustive search. Costs, exit codes and playable titles all agreed, and following each report
  from top to bottom put the drive right.
- The time taken by 2,000 two-year catalogs of monthly packs, most with quarterly refreshes (bug 1).
  A library of 30,000 files, nine in ten of them damaged, took 3 seconds.
- Odd characters in paths (bug 2), and very long paths. Manifests that are cut short, repeat a name,
  or have odd numbers or dates. Odd labels. UPDATES inside DRIVE, and the same folder for both.
- Links at the arguments, the manifests, the label and a film's folder. A file replaced, cut short
  or deleted while a 2 GiB film was hashed, which rightly gave exit code 2.
- Not tried: a real FAT or exFAT drive, a failing disk, and files without read permission.

### Bug 1: extending one film's run makes two years of packs take minutes
**Input.** Film k is the title `Fk`, whose one part is `fk/video`. There are 32 packs:
- `m1` to `m24`, released on the 1st of each month, of 1,000 bytes each. Pack `mk` requires film
  k-1, adds film k and removes film k-3, where there are such films.
- `q3`, `q6`, … `q24`, released on the 2nd, of 3,000 bytes each. Refresh `qk` requires nothing, adds
  films k-2 to k, and removes all earlier ones.

The lineup is films 22 to 24, and film 5, whose run was extended. The other 20 are withdrawn. The
drive has all 24 films intact, since no removals ran. Give no options.

**Right answer.** A report in about a second. The ticket for withdrawn titles (commit 4122b31) asks
that of "two years of monthly packs and quarterly full refreshes, with every retired title
withdrawn", and an extended run is the owner's own example in commit 498e2fe.

**What it did.** It printed a plan of 18 packs after 86 seconds, and used 340 MB. With one more
quarter (27 months, and films 25 to 27 and 5 in the lineup), it had printed nothing when it was
stopped after 7 minutes, at 1.9 GB. Loaders are locked out all that time. With `--by-hand`, or with
film 5 withdrawn too, the 24 months take 0.01 seconds.

It also happens where there's nothing to load. Let every pack write its month's edition of a file
`menu`, let `mk` require last month's menu in place of a film, and let refreshes remove nothing. The
lineup is films 8 and 22 to 24 and the last menu, and the rest are withdrawn. The drive has just the
lineup and film 9. It took 69 seconds to say that `f9/video` is to be deleted by hand.

Of the 2,000 random catalogs, 712 had one extended film, and 24 of those were stopped after 4
seconds. One was run again, and stopped after 5 minutes. None of the other 1,288 took over a second.
README.md does warn of exponential time, but its slow examples have 80 packs or more, overpriced
refreshes or random packs.

### Bug 2: the path that's listed for deleting isn't always the withdrawn file's path
**Input.** A withdrawn path that has an invisible direction mark, such as U+200E or U+200F. Names
that are pasted from Hebrew or Arabic text often do. With no packs:
- The lineup has `New`, with the part `film/video`.
- `withdrawn` has `Old`, with the part `"film\u200e/video"`, as JSON writes it.
- The drive has both files.

**Right answer.** A line that tells the technician which file to delete, or else a refusal of the
manifests. Rule 9 of NOTES.md is "I'm never told to delete a path that the lineup uses", and rule 8
says that nothing is aboard once the listed paths are deleted.

**What it did.** It exited with 4, and printed the path without the mark, and with no warning:

    Then delete by hand: 1 path
      film/video

Those are the very bytes of the lineup's path. After deleting it, `New` is lost, `Old` is still
playable, and the exit code is 3. `--delete-first` drops the mark too.

The likelier case has no such twin. For `"\u05e1\u05e8\u05d8\u200f 2/video"`, the printed path
doesn't exist, so pasting it into `rm -f` leaves the film aboard. A tab, a line break or a direction
override in a path is printed as U+FFFD, so those paths can't be pasted either.

### Known gaps, for the owner to decide
README.md or NOTES.md allows each of these. Each was tried, and could hurt a user.
1. **Working from top to bottom can delete a wanted film.** The drive has `film/video`, of the
   lineup, and a link `old` to `film`. `old/video` is withdrawn. With `--delete-first`, that path is
   listed two sections above its warning under "Needs a look". Deleting it destroyed `film/video`,
   and the next run exited with 3 and still had `old/video` aboard. Listing the path is settled, but
   should its row carry the warning?
2. **`--delete-first` can leave a withdrawn film playable until the loading is done.** That's so if
   a pack of the plan requires it (the open question in NOTES.md), or removes it (as the ticket
   asks). With exit code 3 there's no list to delete at all, though the film is shown as aboard.
3. **Accented letters aren't compared for case.** A lineup with `été/v` is accepted beside a
   withdrawn `Été/v`. A drive that takes them for one file would have the wanted film listed for
   deleting, or removed by a pack. Only the accepting was seen here.
4. **A half-landed pack can be reported as landed,** against rule 5. `nov` and `dec` each add a film
   and replace `menu`. The drive has both films and October's menu, which no manifest lists. `nov`
   is called landed, with "1 changed by later packs". The plan is still right.
5. **A withdrawn film under another name isn't noticed.** With `w` withdrawn and a whole copy at
   `w.part`, the exit code is 0.
6. **A write through a memory map can go unnoticed.** A part that was spoiled that way during a
   survey gave exit code 0, and the next run gave 3.
