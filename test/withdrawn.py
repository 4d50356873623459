#!/usr/bin/env python3
# Runs the built program on two years of monthly packs and quarterly refreshes, with 30,000 files
# and every retired title withdrawn. The drive got 20 of the months, but none of their removals ran.
from albums import ALBUMS, MONTHS, TRACKS, album_pack, files_of, monthly_packs, titles_of
from harness import survey, title_entries, write_drive, write_updates

LOADED, MONTHS_KEPT = 20, 6
RETIRED = MONTHS - MONTHS_KEPT
ABOARD = "Withdrawn, still aboard"


def refresh(month):
    oldest = month - MONTHS_KEPT + 1
    return album_pack(f"q{month}", month, 2000, [], range(oldest, month + 1), range(oldest))


write_drive(files_of(range(LOADED)))
write_updates(
    "m23",
    monthly_packs(100, MONTHS_KEPT) + [refresh(month) for month in range(2, MONTHS, 3)],
    titles=title_entries(titles_of(range(RETIRED, MONTHS))),
    withdrawn=title_entries(titles_of(range(RETIRED))),
)

report = survey()
report.expect(1, "Plan", "Playable today", "Not playable", ABOARD)
assert report.steps() == [f"m{month}" for month in range(MONTHS_KEPT, MONTHS)], report.steps()
assert report[ABOARD].heading == f"{ABOARD}: {RETIRED * ALBUMS:,} titles", report[ABOARD].heading
assert len(report[ABOARD].rows) == RETIRED * ALBUMS * TRACKS

late = survey("--by-hand")
late.expect(4, "Plan", "Then delete by hand", "Playable today", "Not playable", ABOARD)
assert late.steps() == ["m20", "m21", "m22", "m23"], late.steps()
assert late["Then delete by hand"].rows == sorted(files_of(range(LOADED - MONTHS_KEPT)))

# m20 requires only the files of m19, which stay, so the whole list moves ahead of the plan.
early = survey("--by-hand", "--delete-first")
early.expect(4, "First delete by hand", "Plan", "Playable today", "Not playable", ABOARD)
for section in early.sections:
    same = late[section.name.replace("First", "Then")]
    assert section.heading.replace("First", "Then") == same.heading, section.heading
    assert section.rows == same.rows, section.name
