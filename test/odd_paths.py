#!/usr/bin/env python3
# Deletes withdrawn files with odd names as README.md says to, and checks that just those are gone.
import subprocess

from harness import one_title_each, survey, write_drive, write_updates

WANTED = ["film/video", "a\ufffdb/video", "a b/video"]
WITHDRAWN = [
    "film\u200e/video",
    "film\\u200e/video",
    "film\u200fee/video",
    "film/video ",
    "a\tb/video",
    "a\nb/video",
    "-it's $HOME/*",
    "caf\U0010fee9/video",
]

wanted, withdrawn = dict.fromkeys(WANTED, "film"), dict.fromkeys(WITHDRAWN, "film")
write_updates("jan", [], one_title_each(wanted), one_title_each(withdrawn))

# A manifest has U+10FEE9 for a name's byte E9 that isn't UTF-8, where Python has U+DCE9.
write_drive({path.replace("\U0010fee9", "\udce9"): "film" for path in WANTED + WITHDRAWN})

report = survey()
report.expect(4, "Plan", "Then delete by hand", "Playable today", "Withdrawn, still aboard")
to_delete = report["Then delete by hand"]
assert to_delete.heading == f"Then delete by hand: {len(WITHDRAWN)} paths", to_delete.heading
for row in to_delete.rows:
    quoted = row.replace("'", "\\'").replace("\\udbff\\ude", "\\x")
    script = f"export LC_ALL=C.UTF-8\ncd drive\nrm -- $'{quoted}'"
    subprocess.run(["bash", "-ec", script], check=True)

assert survey().code == 0
