# What the Python scripts share: writing a drive and its manifests in the working folder, and
# reading the built program's report on them. Files are given as the text of each path.
import hashlib
import json
import os
import subprocess


def entries(files):
    return {
        path: {"size": len(text.encode()), "sha256": hashlib.sha256(text.encode()).hexdigest()}
        for path, text in files.items()
    }


# Takes the files of each title, by its name.
def title_entries(titles):
    return {name: entries(files) for name, files in titles.items()}


# A title for each file, which is named after it.
def one_title_each(files):
    return title_entries({path: {path: text} for path, text in files.items()})


# Month 1 is January 2025.
def pack(name, month, requires, adds, removes=(), size=1000, day=1, titles={}):
    return {
        "name": name,
        "released": f"{2025 + (month - 1) // 12}-{(month - 1) % 12 + 1:02}-{day:02}",
        "bytes": size,
        "requires": entries(requires),
        "adds": entries(adds),
        "removes": list(removes),
        "titles": title_entries(titles),
    }


def write(path, text):
    os.makedirs(os.path.dirname(path), exist_ok=True)
    with open(path, "w") as file:
        file.write(text)


def write_drive(files):
    for path, text in files.items():
        write(f"drive/{path}", text)


# `titles` and `withdrawn` are as the lineup's manifest has them.
def write_updates(version, packs, titles, withdrawn={}):
    os.makedirs("updates/packs")
    for each in packs:
        write(f"updates/packs/{each['name']}.json", json.dumps(each))

    lineup = {"version": version, "titles": titles, "withdrawn": withdrawn}
    write("updates/lineup.json", json.dumps(lineup))


# A section's name is its heading up to the colon, and its rows are without their indent.
class Section:
    def __init__(self, text):
        self.heading, *lines = text.removesuffix("\n").split("\n")
        assert all(line.startswith("  ") for line in lines), text
        self.name = self.heading.partition(":")[0]
        self.rows = [line[2:] for line in lines]

    def second_words(self):
        return [row.split()[1] for row in self.rows]


class Report:
    def __init__(self, code, text):
        self.code = code
        self.sections = [Section(part) for part in text.split("\n\n")]
        self.names = [section.name for section in self.sections]

    def __getitem__(self, name):
        return self.sections[self.names.index(name)]

    # The names of the packs in the plan.
    def steps(self):
        return self["Plan"].second_words()

    # Checks the exit code, and which sections follow the two that begin every report.
    def expect(self, code, *names):
        expected = (code, ["Version label", "Packs surveyed", *names])
        assert (self.code, self.names) == expected, (self.code, self.names)


def survey(*options, seconds=None):
    command = [os.environ["PROGRAM"], *options, "drive", "updates"]
    run = subprocess.run(command, capture_output=True, timeout=seconds)
    assert run.stdout, (run.returncode, run.stderr)
    return Report(run.returncode, run.stdout.decode())
