#!/usr/bin/env python3
# Runs the built program on monthly packs that can go in a great many orders. The search keeps the
# loaders out, so each run has only a few seconds.
import hashlib
import json
import os
import subprocess
import tempfile

SECONDS = 10


# Files are given as the text of each path.
def entries(files):
    return {
        path: {"size": len(text), "sha256": hashlib.sha256(text.encode()).hexdigest()}
        for path, text in files.items()
    }


def titles(files):
    return {path: {path: entry} for path, entry in entries(files).items()}


def films(first, last, channel=0):
    return {f"c{channel}/f{k}": f"film {k}" for k in range(max(first, 1), last + 1)}


def menu(month):
    return {"menu": f"menu {month}"} if month > 0 else {}


def pack(name, month, requires, adds, removes=(), size=1000, day=1):
    return {
        "name": name,
        "released": f"{2025 + (month - 1) // 12}-{(month - 1) % 12 + 1:02}-{day:02}",
        "bytes": size,
        "requires": entries(requires),
        "adds": entries(adds),
        "removes": list(removes),
    }


# Returns the exit code, and the lines of each section that comes after "Packs surveyed".
def survey(packs, drive, wanted, withdrawn={}):
    lineup = {"version": "now", "titles": titles(wanted), "withdrawn": titles(withdrawn)}
    files = {f"drive/{path}": text for path, text in {**drive, "VERSION": "old"}.items()}
    files |= {f"updates/packs/{each['name']}.json": json.dumps(each) for each in packs}
    files["updates/lineup.json"] = json.dumps(lineup)
    with tempfile.TemporaryDirectory(dir=".") as top:
        for path, text in files.items():
            os.makedirs(os.path.dirname(f"{top}/{path}"), exist_ok=True)
            with open(f"{top}/{path}", "w") as file:
                file.write(text)

        command = [os.environ["PROGRAM"], f"{top}/drive", f"{top}/updates"]
        run = subprocess.run(command, capture_output=True, text=True, timeout=SECONDS)

    return run.returncode, [section.splitlines() for section in run.stdout.split("\n\n")[2:]]


def steps(plan):
    return [line.split()[1] for line in plan[1:]]


# Four packs a month all write its menu, and the first requires last month's.
def four_channels(month):
    return {path: text for c in range(4) for path, text in films(1, month, c).items()} | menu(month)


packs = [
    pack(f"m{m}c{c}", m, menu(m - 1) if c == 0 else {}, films(m, m, c) | menu(m))
    for m in range(1, 13)
    for c in range(4)
]
for loaded in [6, 0]:
    code, (plan, *_) = survey(packs, four_channels(loaded), four_channels(12))
    assert (code, steps(plan)) == (1, [each["name"] for each in packs[4 * loaded :]]), (code, plan)

# Film 5 can be loaded again, but the only way back to this month's menu removes it.
packs = [
    pack(f"m{m}", m, films(m - 1, m - 1) | menu(m - 1), films(m, m) | menu(m), films(m - 3, m - 3))
    for m in range(1, 37)
]
showing = films(34, 36) | menu(36)
code, (plan, *_) = survey(packs, showing, showing | films(5, 5))
assert code == 3, code
assert plan[1:] == ["  The packs that it takes wait for each other or undo each other."], plan


# A film's run is extended, and the other films that have had their three months are withdrawn.
def extended(months, kept):
    wanted = films(months - 2, months) | films(kept, kept)
    return wanted, {path: text for path, text in films(1, months).items() if path not in wanted}


for months in [24, 27]:
    # No removals ever ran. Month 8 and each later refresh would remove film 5.
    packs = [
        pack(f"m{m}", m, films(m - 1, m - 1), films(m, m), films(m - 3, m - 3))
        for m in range(1, months + 1)
    ] + [
        pack(f"q{m}", m, {}, films(m - 2, m), films(1, m - 3), size=3000, day=2)
        for m in range(3, months + 1, 3)
    ]
    code, (plan, *_) = survey(packs, films(1, months), *extended(months, kept=5))
    assert (code, steps(plan)) == (1, ["q6", "m7", *(f"m{m}" for m in range(9, months + 1))]), plan

    # Getting rid of film 9 loses film 8, which can't come back without film 7 or film 9.
    packs = [
        pack(f"m{m}", m, menu(m - 1), films(m, m) | menu(m), films(m - 3, m - 3))
        for m in range(1, months + 1)
    ] + [
        pack(f"q{m}", m, {}, films(m - 2, m) | menu(m), size=3000, day=2)
        for m in range(3, months + 1, 3)
    ]
    wanted, withdrawn = extended(months, kept=8)
    wanted |= menu(months)
    code, (plan, to_delete, *_) = survey(packs, wanted | films(9, 9), wanted, withdrawn)
    assert code == 4, code
    assert plan == ["Plan: nothing to load, since the drive has the whole lineup"], plan
    assert to_delete == ["Then delete by hand: 1 path", "  c0/f9"], to_delete
