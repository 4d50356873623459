#!/usr/bin/env python3
# Runs the built program on monthly packs that can go in a great many orders. The search keeps the
# loaders out, so each run has only a few seconds.
import shutil

from harness import one_title_each, pack, survey, write_drive, write_updates

SECONDS = 10


def films(first, last, channel=0):
    return {f"c{channel}/f{k}": f"film {k}" for k in range(max(first, 1), last + 1)}


def menu(month):
    return {"menu": f"menu {month}"} if month > 0 else {}


# Replaces the last case's drive and manifests.
def report_on(packs, drive, wanted, withdrawn={}):
    for folder in ["drive", "updates"]:
        shutil.rmtree(folder, ignore_errors=True)

    write_drive(drive | {"VERSION": "old"})
    write_updates("now", packs, one_title_each(wanted), one_title_each(withdrawn))
    return survey(seconds=SECONDS)


# Four packs a month all write its menu, and the first requires last month's.
def four_channels(month):
    return {path: text for c in range(4) for path, text in films(1, month, c).items()} | menu(month)


packs = [
    pack(f"m{m}c{c}", m, menu(m - 1) if c == 0 else {}, films(m, m, c) | menu(m))
    for m in range(1, 13)
    for c in range(4)
]
for loaded in [6, 0]:
    report = report_on(packs, four_channels(loaded), four_channels(12))
    report.expect(1, "Plan", "Playable today", "Not playable")
    assert report.steps() == [each["name"] for each in packs[4 * loaded :]], report.steps()

# Film 5 can be loaded again, but the only way back to this month's menu removes it.
packs = [
    pack(f"m{m}", m, films(m - 1, m - 1) | menu(m - 1), films(m, m) | menu(m), films(m - 3, m - 3))
    for m in range(1, 37)
]
showing = films(34, 36) | menu(36)
report = report_on(packs, showing, showing | films(5, 5))
report.expect(3, "Plan", "Playable today", "Not playable")
reasons = report["Plan"].rows
assert reasons == ["The packs that it takes wait for each other or undo each other."], reasons


# A film's run is extended, and the other films that have had their three months are withdrawn.
def extended(months, kept):
    wanted = films(months - 2, months) | films(kept, kept)
    return wanted, {path: text for path, text in films(1, months).items() if path not in wanted}


for months in [24, 27]:
    # No removals ever ran. Month 8 and each later refresh would remove film 5.
    packs = [
        pack(f"m{m}", m, films(m - 1, m - 1), films(m, m), films(m - 3, m - 3))
        for m in range(1, months + 1)
    ] + [
        pack(f"q{m}", m, {}, films(m - 2, m), films(1, m - 3), size=3000, day=2)
        for m in range(3, months + 1, 3)
    ]
    report = report_on(packs, films(1, months), *extended(months, kept=5))
    report.expect(1, "Plan", "Playable today", "Withdrawn, still aboard")
    assert report.steps() == ["q6", "m7", *(f"m{m}" for m in range(9, months + 1))], report.steps()

    # Getting rid of film 9 loses film 8, which can't come back without film 7 or film 9.
    packs = [
        pack(f"m{m}", m, menu(m - 1), films(m, m) | menu(m), films(m - 3, m - 3))
        for m in range(1, months + 1)
    ] + [
        pack(f"q{m}", m, {}, films(m - 2, m) | menu(m), size=3000, day=2)
        for m in range(3, months + 1, 3)
    ]
    wanted, withdrawn = extended(months, kept=8)
    wanted |= menu(months)
    report = report_on(packs, wanted | films(9, 9), wanted, withdrawn)
    report.expect(4, "Plan", "Then delete by hand", "Playable today", "Withdrawn, still aboard")
    plan, to_delete = report["Plan"], report["Then delete by hand"]
    assert plan.heading == "Plan: nothing to load, since the drive has the whole lineup"
    assert plan.rows == [], plan.rows
    assert (to_delete.heading, to_delete.rows) == ("Then delete by hand: 1 path", ["c0/f9"])
