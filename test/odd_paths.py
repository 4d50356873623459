#!/usr/bin/env python3
# Deletes withdrawn files with odd names as README.md says to, and checks that just those are gone.
import hashlib
import json
import os
import subprocess

WANTED = ["film/video", "a\ufffdb/video", "a b/video"]
WITHDRAWN = [
    "film\u200e/video",
    "film\\u200e/video",
    "film\u200fee/video",
    "film/video ",
    "a\tb/video",
    "a\nb/video",
    "-it's $HOME/*",
    "caf\U0010fee9/video",
]


def titles(paths):
    for path in paths:
        place = f"drive/{path}".encode().replace("\U0010fee9".encode(), b"\xe9")
        os.makedirs(os.path.dirname(place), exist_ok=True)
        with open(place, "w") as file:
            file.write("film")

    part = {"size": 4, "sha256": hashlib.sha256(b"film").hexdigest()}
    return {path: {path: part} for path in paths}


def survey():
    run = subprocess.run([os.environ["PROGRAM"], "drive", "updates"], capture_output=True)
    return run.returncode, run.stdout.decode().split("\n\n")


os.makedirs("updates/packs")
with open("updates/lineup.json", "w") as file:
    json.dump({"version": "jan", "titles": titles(WANTED), "withdrawn": titles(WITHDRAWN)}, file)

code, sections = survey()
heading, *rows = sections[3].split("\n")
assert (code, heading) == (4, f"Then delete by hand: {len(WITHDRAWN)} paths"), (code, heading)
for row in rows:
    quoted = row[2:].replace("'", "\\'").replace("\\udbff\\ude", "\\x")
    script = f"export LC_ALL=C.UTF-8\ncd drive\nrm -- $'{quoted}'"
    subprocess.run(["bash", "-ec", script], check=True)

assert survey()[0] == 0
