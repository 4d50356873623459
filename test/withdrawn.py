#!/usr/bin/env python3
# Runs the built program on two years of monthly packs and quarterly refreshes, with 30,000 files
# and every retired title withdrawn. The drive got 20 of the months, but none of their removals ran.
import hashlib
import json
import os
import subprocess

MONTHS, LOADED, ALBUMS, TRACKS, MONTHS_KEPT = 24, 20, 125, 10, 6


def titles_of(months):
    return {
        f"Album {month}-{album}": {
            path: {"size": len(path), "sha256": hashlib.sha256(path.encode()).hexdigest()}
            for path in (f"{month}/{album}/{track}" for track in range(TRACKS))
        }
        for month in months
        if month >= 0
        for album in range(ALBUMS)
    }


def files_of(months):
    return {path: part for parts in titles_of(months).values() for path, part in parts.items()}


def write(path, text):
    os.makedirs(os.path.dirname(path), exist_ok=True)
    with open(path, "w") as file:
        file.write(text)


def write_pack(name, month, size, requires, adds, removes):
    pack = {
        "name": name,
        "released": f"{2025 + month // 12}-{month % 12 + 1:02}-01",
        "bytes": size,
        "requires": files_of(requires),
        "adds": files_of(adds),
        "removes": list(files_of(removes)),
        "titles": titles_of(adds),
    }
    write(f"updates/packs/{name}.json", json.dumps(pack))


def report(*options):
    run = subprocess.run(
        [os.environ["PROGRAM"], *options, "drive", "updates"], capture_output=True, text=True
    )
    sections = [section.splitlines() for section in run.stdout.split("\n\n")]
    assert len(sections) > 2, run.stderr
    return run.returncode, sections


def survey(*options):
    code, sections = report(*options)
    return code, [line.split()[1] for line in sections[2][1:]], sections[3], sections[-1]


for month in range(MONTHS):
    retired = month - MONTHS_KEPT
    write_pack(f"m{month}", month, 100, [month - 1], [month], [retired])
    if month % 3 == 2:
        write_pack(f"q{month}", month, 2000, [], range(retired + 1, month + 1), range(retired + 1))

for path in files_of(range(LOADED)):
    write(f"drive/{path}", path)

RETIRED = MONTHS - MONTHS_KEPT
lineup = {
    "version": "m23",
    "titles": titles_of(range(RETIRED, MONTHS)),
    "withdrawn": titles_of(range(RETIRED)),
}
write("updates/lineup.json", json.dumps(lineup))

code, plan, _, aboard = survey()
assert (code, plan) == (1, [f"m{month}" for month in range(MONTHS_KEPT, MONTHS)]), (code, plan)
assert aboard[0] == f"Withdrawn, still aboard: {RETIRED * ALBUMS:,} titles", aboard[0]
assert len(aboard) == 1 + RETIRED * ALBUMS * TRACKS

code, plan, to_delete, _ = survey("--by-hand")
assert (code, plan) == (4, ["m20", "m21", "m22", "m23"]), (code, plan)
assert [line.strip() for line in to_delete[1:]] == sorted(files_of(range(LOADED - MONTHS_KEPT)))

# m20 requires only the files of m19, which stay, so the whole list moves ahead of the plan.
_, (label, packs, steps, then, *rest) = report("--by-hand")
first = [then[0].replace("Then", "First"), *then[1:]]
assert report("--by-hand", "--delete-first") == (4, [label, packs, first, steps, *rest])
