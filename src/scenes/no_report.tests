// Exit code 2, for a drive or manifests that can't be used.
import json
import server/scenarios { CommandResult, run_command, write_file }
import ../main { with_drive, with_updates }
import ../manifests { Pack }
import ../samples { lineup, pack, titles }
import ./withdrawn_titles { harbor }

test "a drive or a manifest that can't be read gives no report" with scenarios {
  with_drive("", () => {
    expect run_command("x u")
      == CommandResult { exit_code: 2, stderr: "seatback: \"x\": no such file or folder\n" }
    write_file("u/packs/dec.json", `{"name": "dec"}`)
    expect run_command("d u") == CommandResult {
      exit_code: 2,
      stderr: `seatback: "u/packs/dec.json": "released": is needed` + "\n",
    }
  })
}

test "a pack that removes a wanted film under another case is refused" with scenarios {
  wanted = lineup([("Film", "Film/a=film"), ("New", "new/video=new")])
  jan = pack("jan", 10, adds: "new/video=new", removes: "film/a")
  with_updates(wanted, [jan], "VERSION=dec Film/a=film", () => {
    expect run_command("d u") == CommandResult {
      exit_code: 2,
      stderr: `seatback: the manifests use "Film/a" and "film/a", `
        + "which are one file on a drive that ignores case\n",
    }
  })
}

test "a pack whose file is another's folder when case is ignored is refused" with scenarios {
  packs = [pack("dec", 10, adds: "Film=old"), pack("jan", 10, adds: "film/a=film", month: 2)]
  with_updates(lineup([("Film", "film/a=film")]), packs, "VERSION=dec", () => {
    expect run_command("d u") == CommandResult {
      exit_code: 2,
      stderr: `seatback: the manifests use "Film" as a file, `
        + `but it's a folder of "film/a" on a drive that ignores case`
        + "\n",
    }
  })
}

test "a withdrawn title that the lineup would keep playable is refused" with scenarios {
  wanted = lineup([("Paper Moons", "intro=intro paper/video=paper")], [("Harbor", harbor)])
  dec = Pack {
    ..pack("dec", 3000, adds: "paper/video=paper"),
    titles: titles([("Harbor", "paper/video=paper")]),
  }

  with_updates(wanted, [dec], "VERSION=jan intro=intro paper/video=paper", () => {
    expect run_command("d u") == CommandResult {
      exit_code: 2,
      stderr: `seatback: "Harbor" is withdrawn, `
        + "but the lineup has every part of one of its editions\n",
    }
  })
}

test "two packs with one name are refused, even if they're alike" with scenarios {
  film = "film/audio=audio film/video=video"
  jan = pack("jan", 10, adds: film)
  with_updates(lineup([("Film", film)]), [jan], "VERSION=jan {film}", () => {
    write_file("u/packs/jan-again.json", json.encode(jan))
    expect run_command("d u")
      == CommandResult { exit_code: 2, stderr: `seatback: two packs are named "jan"` + "\n" }
  })
}
