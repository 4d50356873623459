# Seatback Library Catch-Up

Surveys an aircraft's media folder against the manifests of some update packs. It says which packs
really landed, which sequence of packs reaches this month's lineup in the fewest bytes, and which
titles are playable today. It goes by the files' SHA-256 hashes, whatever the drive's label says,
and it only reads.

## Running it
Build it with `stet build`, which writes tmp/main. It takes the media folder, and a folder of
manifests. The demo's drive is labeled January, but got only half of December:

    tmp/main demo/drive demo/updates

```text
Version label
  2027-01 (WRONG: the drive lacks some of that lineup)

Packs surveyed: 4
  2026-11       landed         3 of 3 in place
  2026-12       partly landed  1 of 2 in place
  2027-01       not landed     0 of 1 in place, 0 of 2 removed
  2027-01-full  not landed     2 of 4 in place, 0 of 2 removed

Plan: 2 packs, 7,400,000,000 bytes
  1.  2026-12  4,100,000,000 bytes
  2.  2027-01  3,300,000,000 bytes

Playable today: 2 titles
  Late Jazz
  Harbor Lights  (not in this month's lineup)

Not playable: 2 titles
  Glacier Run  glacier/audio  wrong size: 8 bytes, should be 23
  Paper Moons  paper/video    missing
```

| Exit code | Meaning |
|-|-|
| 0 | The drive has the whole lineup. |
| 1 | It needs the packs in the plan. |
| 2 | There's no report: an argument or a manifest is bad, or the drive is locked or changing. |
| 3 | No sequence of these packs reaches the lineup. The report names any needed file that neither the drive nor a pack has. |

If no such file is to blame for exit code 3, the report says that the packs wait for each other or
undo each other. It then has a line for each pack and each part of the lineup that the pack would
lose for good: the drive has the part right, the pack removes or replaces it, and no pack adds the
right contents. The lines go by the report's order of packs, and then by byte order of path.

Whatever the plan says, a section such as `Needs a look: 2 paths` follows it if there's trouble at
any path that a manifest names. It lists those paths in byte order, each with one of these:
- `not a regular file, or behind a link`
- `can't be read: REASON`
- `a file is in place of its folder`, when something above it is neither a folder nor a link

A file that's simply missing, or has the wrong size or contents, isn't listed. See to the listed
paths first, since they can make a plan dearer, or be in the loader's way.

Files are hashed on all cores, and only if their size could be right. No link on the drive is
followed, and no pipe or device is opened. The survey holds a shared `flock` on the folder, so a
loader that runs under `flock DRIVE …` never overlaps with it. If any other program changes a
surveyed file meanwhile, the survey gives up. It tells that by the file's size and times, so it can
miss a write that leaves those alone, such as one through a memory map.

The search is exact. A few hundred packs that come in chains or stand alone usually take under a
second. It can take exponential time and memory, though, mainly where a plan has to restore files
that its own packs remove. With several monthly chains and a film to restore, 80 packs have taken
10 seconds, and 140 were stopped after 100. Packs that require and remove each other's files at
random can take seconds from about 30.

## Manifests
The folder has `lineup.json`, and a `packs/*.json` for each pack. demo/updates has examples. Below,
FILES is an object such as `{"film/video": {"size": 27, "sha256": "…"}}`, with paths from the top of
the drive and hashes as `sha256sum` prints them.

| File | Field | Holds |
|-|-|-|
| lineup | `version` | This month's name, as the drive's `VERSION` file would have it |
| | `titles` | The FILES of each title, by its name |
| pack | `name` | A name that no other pack has |
| | `released` | A date, as in `2027-01-01` |
| | `bytes` | The size of the pack |
| | `requires` | FILES that have to be there first (optional) |
| | `adds` | FILES that it writes, replacing what's there (optional) |
| | `removes` | A list of the paths that it deletes (optional) |
| | `titles` | Like the lineup's, so that older titles can be listed as playable (optional) |

FAT and exFAT drives ignore case. So on every drive, the manifests are refused if two differently
spelled paths anywhere in them are the same when case is ignored, or if one is then a folder of the
other, as with `Film` and `film/a`. `Film/a` beside `film/b` is accepted. Only the letters A to Z
count: `É` and `é` are taken for two files, though such a drive may take them for one.

## What's proved, and what isn't
The proofs start from the manifests as they were read, and from what the survey found at each path.
They're about runs that finish. They take it that loading a pack does just what its manifest says,
and that paths which differ in more than the case of A to Z are different files.

**Proved:**
- **The plan works.** Its packs come from the manifests, each has its required files at its step,
  and it ends with the whole lineup. That's also checked on every run, by a check that's proved
  never to fail.
- **The plan is the cheapest.** No sequence of these packs that works has fewer bytes, or as many
  bytes in fewer packs, however long it is and whatever it repeats. There's no plan only if no
  sequence works.
- **Paths don't overlap.** In manifests that are accepted, no path is another path or one of its
  folders, even when the case of A to Z is ignored.
- **Titles.** A title is counted as playable exactly when every part of it matches its manifest in
  size and hash. For a title in the lineup, that's the lineup's manifest.
- **Packs.** Each gets exactly the verdict that NOTES.md describes, so a later pack that's judged
  not landed excuses nothing. A pack is never judged landed or superseded if the drive lacks a file
  that it adds and no later pack touches. Nor is it if the drive still has an old file that it
  replaces or removes, where its own or an earlier manifest lists that file and no later pack adds
  it. One whose changes are all in effect is judged landed.
- **Nothing is left out.** Every path of every manifest is surveyed, including those that are only
  removed. A file is passed over for its size only if no manifest gives that size for it.
- **The exit code.** After a report, it's 0 exactly when the drive has the whole lineup, 1 when some
  packs would get it there, and 3 when none would. A run that fails exits with 2.
- **The label.** No manifest that's accepted names it, so it isn't surveyed. The exit code, and all
  that's printed below the label's own section, are worked out from the manifests and the survey
  alone. The remark on it is "the survey agrees" exactly when NOTES.md says, given the verdicts and
  whether the drive is up to date.

**Enforced by the compiler and the runtime:** the program can only read, and only in its two
folders.

**Only tested:**
- That what the survey finds at a path is what's there: the hashing, the refusal of links and pipes,
  the lock, and noticing a file that changes. Also that a manifest is read as it was written.
- That the printed words say what was decided. On random drives, the printed titles are compared
  with the files, and the printed plan is followed, also on a drive that ignores case. The counts
  beside each verdict, the files that are said to be lacking or lost, the other remarks on the
  label, and that the label stays on one line are only tested too.
- Which paths need a look. Files, pipes, folders and links are each tried at a path and above it.
- That the search ends, and without a panic. It's run on thousands of random catalogs, and compared
  there with an exhaustive search, and on monthly chains that remove a wanted file. Nothing limits
  its time or memory.
- That older packs go first in a plan where they can.
- Real sizes. test/large.py runs 24 packs with 30,000 files, and slow/huge_film.sh adds a file of
  4 GiB.

The main claims are on `cheapest`, `judge`, `assess`, `run`, `Catalog.new`, `remark` and the
functions in src/titles.stet. src/proofs/ has their lemmas.
