# Seatback Library Catch-Up

An aircraft's films and music are updated by monthly packs. Aircraft miss some of those, or get only
half of one, so the version label on a media drive can't be trusted.

This program is for the technician who has to bring such a drive up to date. It compares the drive's
files with the packs' manifests, by their SHA-256 hashes. It then says which packs really landed,
which sequence of packs reaches this month's lineup in the fewest bytes, which titles are playable
today, and how to get withdrawn titles off the drive. It runs on Linux and only reads, so you do the
loading and deleting yourself.

## Running it
The program takes two folders: the drive's media folder, and a folder of manifests. The demo has one
of each, for a drive that's labeled January but got only half of December. From the top of this
project, build the program and run it:

    stet build
    tmp/main demo/drive demo/updates

It prints this report, and exits with 1:

```text
Version label
  2027-01 (WRONG: the drive lacks some of that lineup)

Packs surveyed: 4
  2026-11       landed         3 of 3 in place
  2026-12       partly landed  1 of 2 in place
  2027-01       not landed     0 of 1 in place, 0 of 2 removed
  2027-01-full  not landed     2 of 4 in place, 0 of 2 removed

Plan: 2 packs, 7,400,000,000 bytes
  1.  2026-12  4,100,000,000 bytes
  2.  2027-01  3,300,000,000 bytes

Playable today: 2 titles
  Late Jazz
  Harbor Lights  (not in this month's lineup)

Not playable: 2 titles
  Glacier Run  glacier/audio  wrong size: 8 bytes, should be 23
  Paper Moons  paper/video    missing
```

Work down a report from top to bottom. Here you would load December's pack again, and then
January's. The exit code sums the report up:

| Exit code | Meaning |
|-|-|
| 0 | The drive has the whole lineup, and nothing withdrawn is aboard. |
| 1 | It needs the packs in the plan, and they do it all. |
| 2 | There's no report: an argument or a manifest is bad, or the drive is locked or changing. |
| 3 | No sequence of these packs reaches the lineup. The report names any needed file that neither the drive nor a pack has. |
| 4 | There are paths to delete by hand, besides loading any packs in the plan. |

## Writing the manifests
The folder of manifests has `lineup.json`, which lists this month's titles, and a folder `packs/`,
which has a `.json` file for each pack. demo/updates is a whole example. Here is a lineup that has
one title, of one part:

```json
{
  "version": "2027-01",
  "titles": {
    "Paper Moons": {
      "paper/video": {"size": 25, "sha256": "08d1e324eebface1903770eb125bbfd64280d5db8e0c10ecfaa2bc002e103999"}
    }
  }
}
```

This pack brings that title, and removes an old one:

```json
{
  "name": "2027-01",
  "released": "2027-01-01",
  "bytes": 3300000000,
  "adds": {
    "paper/video": {"size": 25, "sha256": "08d1e324eebface1903770eb125bbfd64280d5db8e0c10ecfaa2bc002e103999"}
  },
  "removes": ["harbor/video", "harbor/audio"]
}
```

In the table below, FILES is an object like the one under `adds`. Its paths go from the top of the
drive, its sizes are in bytes, and its hashes are as `sha256sum` prints them.

| File | Field | Holds |
|-|-|-|
| lineup | `version` | This month's name, as the drive's `VERSION` file would have it |
| | `titles` | The FILES of each title, by its name |
| | `withdrawn` | Like `titles`, for those that have to leave the drive (optional) |
| pack | `name` | A name that no other pack has |
| | `released` | A date, as in `2027-01-01` |
| | `bytes` | The size of the pack |
| | `requires` | FILES that have to be there first (optional) |
| | `adds` | FILES that it writes, replacing what's there (optional) |
| | `removes` | A list of the paths that it deletes (optional) |
| | `titles` | Like the lineup's, so that older titles can be listed as playable (optional) |

In `packs/`, names that are hidden or don't end in `.json` are skipped without a word, so subfolders
aren't read. Manifests that don't keep to the table are refused, with exit code 2, and so are these:
- A manifest has an unknown field, or is a link that leads out of `packs/`.
- A path has an empty, `.` or `..` component, or is used as both a file and a folder.
- A path is `VERSION` or is below it, in upper or lower case.
- A pack adds and removes one path, or a title has no parts.
- The lineup has no titles, or two of its `titles` need different contents at one path. Withdrawn
  titles and their editions may differ there.
- A withdrawn title is also in the lineup, or the lineup has every part of one of its editions with
  the same contents.
- Two differently spelled paths anywhere in them are the same when case is ignored, or one is then a
  folder of the other, as with `Film` and `film/a`. That's because FAT and exFAT drives ignore case,
  and it holds on every drive. `Film/a` beside `film/b` is accepted.

## Reading the report
NOTES.md has the exact rules for the verdict on each pack, and for the remark on the label.

### The plan
The plan is the sequence of packs with the fewest bytes. Of plans with the same bytes, the one with
the fewest packs wins, and of those, any may. If the plan's packs do the job in the order of "Packs
surveyed", they're listed in that order. Otherwise an older pack is put ahead of a newer neighbor
wherever the plan still works that way.

### When there's no plan
With exit code 3, the report says why there's no plan. If some files are lacking that would keep the
lineup out of reach even if packs removed and replaced nothing, it names those. Otherwise it gives:
1. A row for each file that a *helpful* pack requires, and that neither the drive nor a pack has.
   Copying those to the drive may give a plan. A pack is helpful if it adds a file that the lineup
   or a helpful pack needs, unless the drive has that file right and no pack removes or replaces it.
2. A line that says that the packs wait for each other or undo each other.
3. A line for each pack and each part of the lineup that the pack would lose for good: the drive has
   the part right, the pack removes or replaces it, and no pack adds the right contents.

Those two lists each go by the report's order of packs, and then by byte order of path.

### Paths that need a look
If there's trouble at any path that a manifest names, a section such as `Needs a look: 2 paths`
comes straight after "Packs surveyed", ahead of anything to delete or load. It lists those paths in
byte order, each with one of these:
- `not a regular file, or behind a link`
- `can't be read: REASON`
- `a file is in place of its folder`, when something above it is neither a folder nor a link

A file that's simply missing, or has the wrong size or contents, isn't listed. See to the listed
paths first, since they can make a plan dearer, or be in the loader's way. Loading or deleting
through a link can destroy a wanted film.

### Paths with invisible characters
Wherever the report prints a path, a control character, a line or paragraph separator or a direction
mark is written as `\u` and four lower-case hex digits, and a backslash as `\\`. Rows still go by
the real paths' byte order. To delete such a path, put it in `$'…'` in bash, in a UTF-8 locale, with
a backslash before any `'` in it. Keep any spaces at its ends. For `film\u200e/video`:

    export LC_ALL=C.UTF-8
    cd DRIVE
    rm -- $'film\u200e/video'

A name's byte that isn't UTF-8, such as E9, is `\udbff\udee9` in a manifest and in the report. For
bash, write it as `\xe9`.

A space in a path is printed as it is, except at the end of a path to delete that has the warning
described below, where it's `\u0020`. So elsewhere a space at the end can't be seen, and a path that
itself ends in two spaces and the warning's words can be misread as a shorter one.

## Withdrawn titles
lineup.json may list titles that have to leave the drive. Such a title's *editions* are its entry in
`withdrawn` and its entry in any pack's `titles`, and its *parts* are those of all its editions. A
part is *aboard* unless its path is missing, so a stump, a link or a folder counts. But where the
lineup uses the path, the part is aboard only if the file matches it and doesn't match the lineup.

The plan is then the cheapest that ends with the whole lineup and nothing aboard. It may use a pack
just for its removals, even one that landed. If no sequence does both, the plan is for the lineup
alone. With `--by-hand` it always is, which can save reloading gigabytes to delete one film:

    tmp/main --by-hand DRIVE UPDATES

- The paths that such a plan leaves aboard come straight after it, in byte order, under a heading
  such as `Then delete by hand: 2 paths`. One that also needs a look has a second column, with the
  warning `(needs a look first: never delete through a link)`. If it's behind a link, remove the
  link. Deleting through it would delete a file somewhere else.
- With `--by-hand`, the exit code goes by the plan that's printed. So if two plans tie, and only one
  leaves a part aboard, the winner decides between 1 and 4.
- With exit code 3 there's no list to delete, though the report shows what's aboard.
- Deleting by hand can leave the pack that brought the file "partly landed", and a label that names
  that pack WRONG. Go by the plan and the exit code: loading the pack again brings the file back.
- A withdrawn title is playable if every part of one of its editions matches. It's then listed with
  `(WITHDRAWN)`.
- While any part is aboard, a last section such as `Withdrawn, still aboard: 1 title` has a row for
  each title and path, and the survey doesn't agree with any label.

### Deleting first
Loading takes hours, and deleting takes seconds. With `--delete-first`, the paths to delete come
just ahead of the plan, even if there's nothing to load. The option works with or without
`--by-hand`, and never changes the plan or the exit code.

    tmp/main --delete-first DRIVE UPDATES

That part of the report then looks like this:

    First delete by hand: 2 paths
      attic/video
      harbor/video

    Plan: 2 packs, 7,000 bytes
      1.  dec  4,000 bytes
      2.  jan  3,000 bytes

    Then delete by hand: 1 path
      harbor/audio

- A path stays under `Then delete by hand` if a pack of the plan requires or adds it. Deleted first,
  it would stop that pack from loading, or come back with it. It's listed just once, so a turnaround
  that's cut short can leave it aboard. A list with no paths isn't printed.
- A path that the plan's packs clear isn't listed, so it's aboard until they're loaded. With
  `--by-hand` too, no pack is loaded just to clear one.
- The other sections still describe the drive as it was surveyed.

## How the drive is read
Files are hashed on all cores, and only if their size could be right. No link on the drive is
followed, and no pipe or device is opened. The program holds a shared `flock` on the folder while it
surveys and plans, so a loader that runs under `flock DRIVE …` never overlaps with it. If any other
program changes a surveyed file during the survey, the program gives up. It tells that by the file's
size and times, so it can miss a write that leaves those alone, such as one through a memory map.

Only the letters A to Z are taken to have a case, so `É` and `é` count as two files, though a FAT or
exFAT drive may take them for one. The same goes for `film` and `film.`, since Linux's drivers for
those drives usually drop a dot that ends a name.

## How long it takes
The search for a plan is exact, and has no time limit. A few hundred packs that come in chains or
stand alone usually take under a second. So does a year of four packs a month that all write its
menu, or 27 months of packs and quarterly refreshes with one film's run extended. Two years of
monthly packs and quarterly refreshes, with every retired title withdrawn, usually take under a
tenth of a second, or just over a second with 30,000 files.

The search can still take exponential time and memory, mainly where old packs have to be loaded
again and then undone. These are the known cases:
- Several monthly chains with refreshes can be slow if a film is damaged or its run is extended. Of
  600 random catalogs of two to eight chains, 8 took over a second, and 4 were stopped after 10.
- An extended run can be slow on a drive that's behind and also has many withdrawn films left, or
  where a refresh costs many times what its films do. Of 1,200 random catalogs of one chain, 12 took
  over a second, and 5 were stopped after 10. `--by-hand` often helps there.
- Packs that require and remove each other's files at random are slow from about 30 packs on.
- Hundreds of missed packs that all write one menu are slow too. 192 of them take a few seconds.

## What's proved, and what's only tested
The proofs start from the manifests as they were read, and from what the survey found at each path.
They're about what the program decides, in runs that finish. Passing that on to the printed report
is only tested.

The proofs assume that loading a pack does just what its manifest says, that deleting a path leaves
it missing, and that paths which differ in more than the case of A to Z are different files. That
can be untrue where a link is in place of a folder, or where the drive takes `É` for `é` or drops a
final dot. Following the report can then delete a wanted film.

### What's proved
- **The plan works.** Its packs come from the manifests, each has its required files at its step,
  and it ends with the whole lineup. That's also checked on every run, by a check that's proved
  never to fail.
- **Withdrawn titles leave.** After the plan is followed and the listed paths are deleted, the drive
  has the whole lineup, nothing is aboard, and no withdrawn title is playable. The paths to delete
  are exactly those that the packs leave aboard, and the lineup uses none of them. A copy at a path
  that no manifest gives for the title isn't noticed.
- **Deleting first doesn't break the plan.** With `--delete-first`, a path to delete goes first
  unless a pack of the plan requires or adds it, and then it goes last. Followed in that order, the
  plan still works, and withdrawn titles still leave. The plan and the exit code are worked out
  without the option.
- **The plan is the cheapest.** No sequence of these packs does its job in fewer bytes, or in as
  many bytes and fewer packs, even by repeating some. The job is the lineup with nothing aboard, or
  the lineup alone if no sequence does both or you give `--by-hand`. There's no plan only if no
  sequence reaches the lineup.
- **Paths don't overlap.** In manifests that are accepted, no path is another path or one of its
  folders, even when the case of A to Z is ignored.
- **Titles.** A title is counted as playable exactly when every part of it matches its manifest in
  size and hash. For a title in the lineup, that's the lineup's manifest, and for a withdrawn one,
  any of its editions. The parts that are counted as aboard are exactly those described above.
- **Packs.** Each gets exactly the verdict that NOTES.md describes, and one whose changes are all in
  effect is judged landed. A pack is never judged landed or superseded if:
  - the drive lacks a file that it adds, and no later pack touches that path; or
  - the drive still has an old file that it replaces or removes, which its own or an earlier
    manifest lists, and which no later pack adds.

  A pack that only half landed can still be judged landed, if later packs that left a trace change
  the paths that it missed.
- **Nothing is left out.** Every path of every manifest is surveyed, including those that are only
  removed. A file is passed over for its size only if no manifest gives that size for it.
- **The exit code.** After a report, it's 0 exactly when the drive has the whole lineup and nothing
  is aboard, and 3 when no packs would reach the lineup. Otherwise it's 1 if some packs would do it
  all, and 4 if none would. With `--by-hand` it's then 1 or 4, but that the choice between them goes
  by the printed plan is only tested. A run that fails exits with 2.
- **The label.** No manifest that's accepted names it, so it isn't surveyed. The exit code, and all
  that's printed below the label's own section, are worked out from the manifests, the survey
  and the options alone. The remark on it is "the survey agrees" exactly when NOTES.md says, given
  the verdicts, whether the drive has the whole lineup, and whether anything is aboard.

The compiler and the runtime also see to it that the program can only read, and only in its two
folders.

### What's only tested
- **Reading.** Tests check that what the survey finds at a path is what's there. They cover the
  hashing, the refusal of links and pipes, the lock, and noticing a file that changes. They also
  check that a manifest is read as it was written.
- **The printed words.** On random drives, the printed titles are compared with the files, and the
  printed plan is followed, also on a drive that ignores case. The counts beside each verdict, the
  files that are said to be lost, the other remarks on the label, and that the label stays on one
  line are only tested too.
- **Printed paths.** A printed path should stand for that path and no other. Paths with every
  character are read back from the report, and test/odd_paths.py deletes some with bash, as
  described above.
- **The list of withdrawn titles.** Tests check that it changes no verdict, and no plan that's for
  the lineup alone. They also check the order of the rows in its sections.
- **The lists to delete.** Each should be printed in its place and under its own heading, and
  `--delete-first` should change no other section. On random drives, the report is compared with the
  one without that option, and followed from top to bottom.
- **Needs a look.** Files, pipes, folders and links are each tried at a path and above it, to check
  which paths are listed, and that the warning comes before anything to delete or load.
- **The end of the search.** It isn't proved to end, or to do so without a panic. It's run on
  thousands of random catalogs, and compared there with an exhaustive search. It's also run on
  monthly packs that share a menu or remove a wanted file, and on two years of packs with withdrawn
  films and an extended run. test/months.py gives the built program 10 seconds for each case.
- **The plan's order.** Tests check that a plan is in the order of "Packs surveyed" if it works that
  way, and that otherwise older packs go first where they can.
- **The files that exit code 3 names.** On random drives, any one file that no pack has and that
  would give a plan has to be among them.
- **Real sizes.** test/large.py runs 24 packs with 30,000 files, and slow/huge_film.sh adds a file
  of 4 GiB. test/withdrawn.py runs as many files with refreshes and withdrawn titles.

## Working on it
To check a change, run `stet prove --thorough`, and then `stet test --thorough --scripts`. NOTES.md
has the rules that must always hold. A run goes through the modules in src/ in this order:

1. manifest_folder.stet reads the manifests, and catalog.stet checks that they agree.
2. sizes.stet lists what to look for, and drive.stet surveys the drive for it.
3. assessment.stet decides all that's reported below the label. It asks landing.stet for the
   verdicts, titles.stet and withdrawn.stet about the titles, and remedy.stet what to load and
   delete, or else obstacles.stet why there's no plan. remedy.stet gets its plans from plan.stet,
   which begins with a guide to the search.
4. report.stet puts that into words, and layout.stet lines those up and escapes the paths.
   label.stet reads the label last.

The main claims are on `choose`, `schedule`, `working_down_puts_it_right`, `cheapest`, `judge`,
`assess`, `run`, `Catalog.new`, `remark` and the functions in src/titles.stet and
src/withdrawn.stet. src/proofs/ has most of their lemmas.

A module's tests are beside it. src/main.tests and src/scenes/ run the whole program on a simulated
machine, src/speed.tests has the planner's tests of speed, and the scripts in test/ run the built
program.
