# Reviews

## 2027-01-07, of commit 10927aa
Two bugs were found, and both have to do with withdrawn titles.

### What was tried
- 5,000 small random drives and catalogs, with and without each option, against a separate
  exhaustive search. Costs, exit codes and playable titles all agreed, and following each report
  from top to bottom put the drive right.
- The time taken by 2,000 two-year catalogs of monthly packs, most with quarterly refreshes (bug 1).
  A library of 30,000 files, nine in ten of them damaged, took 3 seconds.
- Odd characters in paths (bug 2), and very long paths. Manifests that are cut short, repeat a name,
  or have odd numbers or dates. Odd labels. UPDATES inside DRIVE, and the same folder for both.
- Links at the arguments, the manifests, the label and a film's folder. A file replaced, cut short
  or deleted while a 2 GiB film was hashed, which rightly gave exit code 2.
- Not tried: a real FAT or exFAT drive, a failing disk, and files without read permission.

### Bug 1: extending one film's run makes two years of packs take minutes
**Input.** Film k is the title `Fk`, whose one part is `fk/video`. There are 32 packs:
- `m1` to `m24`, released on the 1st of each month, of 1,000 bytes each. Pack `mk` requires film
  k-1, adds film k and removes film k-3, where there are such films.
- `q3`, `q6`, … `q24`, released on the 2nd, of 3,000 bytes each. Refresh `qk` requires nothing, adds
  films k-2 to k, and removes all earlier ones.

The lineup is films 22 to 24, and film 5, whose run was extended. The other 20 are withdrawn. The
drive has all 24 films intact, since no removals ran. Give no options.

**Right answer.** A report in about a second. The ticket for withdrawn titles (commit 4122b31) asks
that of "two years of monthly packs and quarterly full refreshes, with every retired title
withdrawn", and an extended run is the owner's own example in commit 498e2fe.

**What it did.** It printed a plan of 18 packs after 86 seconds, and used 340 MB. With one more
quarter (27 months, and films 25 to 27 and 5 in the lineup), it had printed nothing when it was
stopped after 7 minutes, at 1.9 GB. Loaders are locked out all that time. With `--by-hand`, or with
film 5 withdrawn too, the 24 months take 0.01 seconds.

It also happens where there's nothing to load. Let every pack write its month's edition of a file
`menu`, let `mk` require last month's menu in place of a film, and let refreshes remove nothing. The
lineup is films 8 and 22 to 24 and the last menu, and the rest are withdrawn. The drive has just the
lineup and film 9. It took 69 seconds to say that `f9/video` is to be deleted by hand.

Of the 2,000 random catalogs, 712 had one extended film, and 24 of those were stopped after 4
seconds. One was run again, and stopped after 5 minutes. None of the other 1,288 took over a second.
README.md does warn of exponential time, but its slow examples have 80 packs or more, overpriced
refreshes or random packs.

### Bug 2: the path that's listed for deleting isn't always the withdrawn file's path
**Input.** A withdrawn path that has an invisible direction mark, such as U+200E or U+200F. Names
that are pasted from Hebrew or Arabic text often do. With no packs:
- The lineup has `New`, with the part `film/video`.
- `withdrawn` has `Old`, with the part `"film\u200e/video"`, as JSON writes it.
- The drive has both files.

**Right answer.** A line that tells the technician which file to delete, or else a refusal of the
manifests. Rule 9 of NOTES.md is "I'm never told to delete a path that the lineup uses", and rule 8
says that nothing is aboard once the listed paths are deleted.

**What it did.** It exited with 4, and printed the path without the mark, and with no warning:

    Then delete by hand: 1 path
      film/video

Those are the very bytes of the lineup's path. After deleting it, `New` is lost, `Old` is still
playable, and the exit code is 3. `--delete-first` drops the mark too.

The likelier case has no such twin. For `"\u05e1\u05e8\u05d8\u200f 2/video"`, the printed path
doesn't exist, so pasting it into `rm -f` leaves the film aboard. A tab, a line break or a direction
override in a path is printed as U+FFFD, so those paths can't be pasted either.

### Known gaps, for the owner to decide
README.md or NOTES.md allows each of these. Each was tried, and could hurt a user.
1. **Working from top to bottom can delete a wanted film.** The drive has `film/video`, of the
   lineup, and a link `old` to `film`. `old/video` is withdrawn. With `--delete-first`, that path is
   listed two sections above its warning under "Needs a look". Deleting it destroyed `film/video`,
   and the next run exited with 3 and still had `old/video` aboard. Listing the path is settled, but
   should its row carry the warning?
2. **`--delete-first` can leave a withdrawn film playable until the loading is done.** That's so if
   a pack of the plan requires it (the open question in NOTES.md), or removes it (as the ticket
   asks). With exit code 3 there's no list to delete at all, though the film is shown as aboard.
3. **Accented letters aren't compared for case.** A lineup with `été/v` is accepted beside a
   withdrawn `Été/v`. A drive that takes them for one file would have the wanted film listed for
   deleting, or removed by a pack. Only the accepting was seen here.
4. **A half-landed pack can be reported as landed,** against rule 5. `nov` and `dec` each add a film
   and replace `menu`. The drive has both films and October's menu, which no manifest lists. `nov`
   is called landed, with "1 changed by later packs". The plan is still right.
5. **A withdrawn film under another name isn't noticed.** With `w` withdrawn and a whole copy at
   `w.part`, the exit code is 0.
6. **A write through a memory map can go unnoticed.** A part that was spoiled that way during a
   survey gave exit code 0, and the next run gave 3.

## 2027-01-07, second review, of commit ddde8c6
Two more bugs were found, and neither needs a withdrawn title. The numbers go on from those above.

### What was tried
- The time taken by 3,000 random catalogs of up to eight packs a month, with and without a shared
  menu file. 99 were stopped after 3 seconds, and 57 of those had no withdrawn title (bug 3).
  96,000 titles, one in ten of them damaged, took under 3 seconds.
- The reasons that are given for exit code 3 (bug 4).
- 40,000 tangled catalogs of up to 18 packs, some of 0 or 2^55 bytes. None panicked. On 5,000 of
  them, the plan's cost and the exit code were compared with an exhaustive search, and all agreed.
- A failing disk, by making system calls fail: errors in reading a film and in looking it up, a read
  that stalls for 70 seconds, and no `flock`. Files and folders without permission. No film that
  couldn't be read was called playable, and no withdrawn one was taken to be gone.
- Signals while hashing, full or closed output, few file descriptors, names that aren't UTF-8, and
  spaces around a path. Nothing was wrong.
- Not tried: a real FAT or exFAT drive.

### Bug 3: catching up on five months takes minutes, if each pack brings its month's menu
**Input.** Twelve months of four packs each, such as films, TV, music and games. Nothing is removed
or withdrawn. For month m from 1 to 12, and h from 0 to 3:
- Pack `m{m}c{h}` is released on the 1st of month m, and has 1,000 bytes. It adds its own film,
  `c{h}/f{m}`, and month m's edition of the file `menu`, which is the same in all four packs.
- From month 2 on, `m{m}c0` requires last month's `menu`. The other three require nothing.

The lineup is all 48 films and month 12's menu. The drive has the films of the first months, and the
menu of the last of those. Give no options.

**Right answer.** The missed packs in order of release, within seconds. Each is the only source of
its film, so there's nothing to choose. Missed months are the very case that SPEC.md describes.
README.md says that a few hundred packs in chains or alone usually take under a second. Its warnings
are of packs that remove files and of withdrawn titles, and there are none of either here.

**What it did.** Loaders were locked out all this time:

| Months missed | Packs to load | Time | Memory |
|-|-|-|-|
| 3 | 12 | 0.3 seconds | 18 MB |
| 4 | 16 | 7 seconds | 85 MB |
| 5 | 20 | 128 seconds | 1.1 GB |
| 6 | 24 | Stopped after 5 minutes, with nothing printed | 2.1 GB |

The plans that it did print had the right cost. Unlike in bug 1, `--by-hand` is no way out: with it,
six months were stopped after 30 seconds. If the other three packs each require the film of their
month's `c0`, six months still take 98 seconds. If only `c0` writes the menu, they take 0.005.

A single chain can be as slow, where the answer is exit code 3. Let pack `mk` require film k-1 and
last month's menu, add film k and its own menu, and remove film k-3. The drive has the last three
films and the last menu. The lineup is those and film 5, and nothing is withdrawn. 24 months took
0.8 seconds, 30 took 18, and 36 were stopped after 5 minutes, at 2.5 GB.

### Bug 4: exit code 3 blames the packs, and doesn't name the one file that's lacking
**Input.** A film's run is extended, and the pack that could restore it needs a file that's gone:
- The lineup has `Classic`, with the part `classic/video`, and `New`, with `new/video`.
- `nov` (2026-11-01) requires `oct/video`, and adds `classic/video`.
- `jan` (2027-01-01) adds `new/video`, and removes `classic/video`.
- The drive has a good `classic/video`. `oct/video` is missing or damaged, and no pack adds it.

**Right answer.** Exit code 3, with the row `oct/video  nov needs it, the drive has no good copy,
and no pack adds one`. README.md says that the report "names any needed file that neither the drive
nor a pack has", and that it blames the packs only "if no such file is to blame". This file is to
blame: with a good copy on the drive, the program exits with 1, and plans `jan` and then `nov`.

**What it did.** It exited with 3, and this was its whole explanation:

    Plan: no sequence of these packs reaches the lineup
      The packs that it takes wait for each other or undo each other.

`oct/video` is nowhere in the report, and neither is `classic/video`. So the technician can't tell
that copying one file would put the drive within reach, or that loading `jan` loses `Classic`.

### More known gaps, for the owner to decide
README.md or NOTES.md allows each of these. Each was tried, and could mislead or hurt a user.

7. **Deleting what the report lists makes a good pack look half landed.** `jan-full` brought
   `a/video` and `b/video`, and landed. The label is `jan-full`, the lineup is `jan`, and `b/video`
   is withdrawn. Once it's deleted as told, the exit code is 0, but the pack is "partly landed", and
   the label is "WRONG: the drive has the whole jan lineup". That invites a reload, which would
   bring the film back.
8. **Loading the plan through a link can overwrite a wanted film.** The lineup has `a/video` and
   `b/video`, and `b` is a link to `a`. The plan is to load the pack that adds `b/video`, with exit
   code 1, and the warning comes below it. Writing that file destroyed `a/video`, and the next run
   exited with 3. It's gap 1 again, but needs no option and nothing withdrawn.
9. **A manifest in a subfolder of packs/ is skipped without a word.** With a pack of 10 bytes at
   `packs/2027/jan.json`, the plan was a refresh of 1,000 bytes.
10. **A dot at the end of a name isn't compared.** A lineup with `film/video` is accepted beside a
    withdrawn `film./video`, and beside a pack that removes it. Linux's FAT and exFAT drivers
    usually drop such dots, which would be as in gap 3. Only the accepting was seen here.
