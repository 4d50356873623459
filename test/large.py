#!/usr/bin/env python3
# Runs the built program on a large library: two years of monthly packs with 30,000 files, and a
# film of FILM_MIB mebibytes. The drive got 20 of the packs and half of the next.
import hashlib
import json
import os
import subprocess

MONTHS, LOADED, ALBUMS, TRACKS, MONTHS_KEPT = 24, 20, 125, 10, 12
FILM_BYTES = (int(os.environ.get("FILM_MIB", 64)) << 20) + 5


def entry(path):
    return {"size": len(path), "sha256": hashlib.sha256(path.encode()).hexdigest()}


def titles_of(month):
    return {
        f"Album {month}-{album}": {
            path: entry(path) for path in (f"{month}/{album}/{track}" for track in range(TRACKS))
        }
        for album in range(ALBUMS)
    }


def files_of(month):
    return {path: part for parts in titles_of(month).values() for path, part in parts.items()}


def write(path, text):
    os.makedirs(os.path.dirname(path), exist_ok=True)
    with open(path, "w") as file:
        file.write(text)


for month in range(MONTHS):
    pack = {
        "name": f"m{month}",
        "released": f"{2025 + month // 12}-{month % 12 + 1:02}-01",
        "bytes": 10**11,
        "requires": files_of(month - 1) if month > 0 else {},
        "adds": files_of(month),
        "removes": list(files_of(month - MONTHS_KEPT)) if month >= MONTHS_KEPT else [],
        "titles": titles_of(month),
    }
    write(f"updates/packs/{month}.json", json.dumps(pack))

on_drive = [path for month in range(LOADED - MONTHS_KEPT, LOADED) for path in files_of(month)]
for path in on_drive + list(files_of(LOADED))[:625]:
    write(f"drive/{path}", path)

# The film is sparse, so it takes no room.
with open("drive/film", "wb") as file:
    file.truncate(FILM_BYTES)
film_hash, zeros = hashlib.sha256(bytes(FILM_BYTES % (1 << 20))), bytes(1 << 20)
for _ in range(FILM_BYTES >> 20):
    film_hash.update(zeros)

titles = {"Film": {"film": {"size": FILM_BYTES, "sha256": film_hash.hexdigest()}}}
for month in range(MONTHS - MONTHS_KEPT, MONTHS):
    titles.update(titles_of(month))
write("updates/lineup.json", json.dumps({"version": "m23", "titles": titles}))

run = subprocess.run([os.environ["PROGRAM"], "drive", "updates"], capture_output=True, text=True)
assert run.returncode == 1, (run.returncode, run.stderr)
_, packs, plan, playable, _ = [section.splitlines() for section in run.stdout.split("\n\n")]
verdicts = [line.split()[1] for line in packs[1:]]
assert verdicts == ["superseded"] * 8 + ["landed"] * 12 + ["partly"] + ["not"] * 3, verdicts
assert plan[0] == "Plan: 4 packs, 400,000,000,000 bytes", plan
assert [line.split()[1] for line in plan[1:]] == ["m20", "m21", "m22", "m23"], plan
assert playable[0] == f"Playable today: {1 + 12 * ALBUMS + 62:,} titles", playable[0]
assert "  Film" in playable
