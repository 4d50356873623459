#!/usr/bin/env python3
# Runs the built program on a large library: two years of monthly packs with 30,000 files, and a
# film of FILM_MIB mebibytes. The drive got 20 of the packs and half of the next.
import hashlib
import os

from albums import ALBUMS, MONTHS, files_of, monthly_packs, titles_of
from harness import survey, title_entries, write_drive, write_updates

LOADED, MONTHS_KEPT = 20, 12
FILM_BYTES = (int(os.environ.get("FILM_MIB", 64)) << 20) + 5

write_drive(files_of(range(LOADED - MONTHS_KEPT, LOADED)))
write_drive(dict(list(files_of([LOADED]).items())[:625]))

# The film is sparse, so it takes no room.
with open("drive/film", "wb") as file:
    file.truncate(FILM_BYTES)
film_hash, zeros = hashlib.sha256(bytes(FILM_BYTES % (1 << 20))), bytes(1 << 20)
for _ in range(FILM_BYTES >> 20):
    film_hash.update(zeros)

titles = {"Film": {"film": {"size": FILM_BYTES, "sha256": film_hash.hexdigest()}}}
titles |= title_entries(titles_of(range(MONTHS - MONTHS_KEPT, MONTHS)))
write_updates("m23", monthly_packs(10**11, MONTHS_KEPT), titles)

report = survey()
report.expect(1, "Plan", "Playable today", "Not playable")
verdicts = report["Packs surveyed"].second_words()
assert verdicts == ["superseded"] * 8 + ["landed"] * 12 + ["partly"] + ["not"] * 3, verdicts
assert report["Plan"].heading == "Plan: 4 packs, 400,000,000,000 bytes", report["Plan"].heading
assert report.steps() == ["m20", "m21", "m22", "m23"], report.steps()
playable = report["Playable today"]
assert playable.heading == f"Playable today: {1 + 12 * ALBUMS + 62:,} titles", playable.heading
assert "Film" in playable.rows
