// The remark on the version label, and that the label changes nothing else.
import server/scenarios { CommandResult, run_command, write_file }
import ../main { with_drive, with_updates }
import ../samples { lineup, pack }

fn label_line(text: Str) -> Text {
  write_file("d/VERSION", text)
  run_command("d u").stdout.lines()[1].trim()
}

test "the label is set beside what the survey found" with scenarios {
  with_drive("old=o song=s", () => {
    expect run_command("d u").stdout.starts_with("Version label\n  none\n")
    expect label_line("nov\r\n") == "nov (this month's is jan)"
    expect label_line("dec") == "dec (WRONG: that pack didn't land)"
    expect label_line("nov".pad_end(4096)) == "nov (this month's is jan)"
    expect label_line("nov".pad_end(4097)).starts_with("can't be read")
    write_file("d/film/video", "vvv")
    expect label_line("dec") == "dec (WRONG: that pack only partly landed)"
    write_file("d/film/audio", "aaa")
    write_file("d/show", "w")
    expect label_line("dec") == "dec (WRONG: the drive has the whole jan lineup)"
    expect label_line("jan") == "jan (the survey agrees)"
  })
}

test "a label that begins with a byte-order mark reads as one without" with scenarios {
  with_drive("song=s film/video=vvv film/audio=aaa show=w", () => {
    expect label_line("\u{feff}jan\r\n") == "jan (the survey agrees)"
  })
}

test "a label may name the last pack that landed" with scenarios {
  packs = [
    pack("jan-full", 900, adds: "Film/a=a film/b=b"),
    pack("feb", 20, adds: "next/video=next", month: 2),
  ]

  wanted = lineup([("Film", "Film/a=a film/b=b")])
  with_updates(wanted, packs, "VERSION=jan-full Film/a=a film/b=b", () => {
    expect run_command("d u") == CommandResult {
      exit_code: 0,
      stdout: """
        Version label
          jan-full (the survey agrees)

        Packs surveyed: 2
          jan-full  landed      2 of 2 in place
          feb       not landed  0 of 1 in place

        Plan: nothing to load, since the drive has the whole lineup

        Playable today: 1 title
          Film

        """,
    }
  })
}

test "a label is wrong if it names a pack that another has followed" with scenarios {
  packs = [
    pack("dec-full", 900, adds: "film/video=film"),
    pack("jan", 20, adds: "new/video=new", month: 2),
  ]

  wanted = lineup([("Film", "film/video=film"), ("New", "new/video=new")])
  with_updates(wanted, packs, "VERSION=dec-full film/video=film new/video=new", () => {
    expect run_command("d u") == CommandResult {
      exit_code: 0,
      stdout: """
        Version label
          dec-full (WRONG: the drive has the whole jan lineup)

        Packs surveyed: 2
          dec-full  landed  1 of 1 in place
          jan       landed  1 of 1 in place

        Plan: nothing to load, since the drive has the whole lineup

        Playable today: 2 titles
          Film
          New

        """,
    }
  })
}

test "no label changes the exit code, or any line but its own" with scenarios {
  listing = each("", "old=o song=s film/video=vvv", "song=s film/video=vvv film/audio=aaa show=w")
  with_drive(listing, () => {
    unlabeled = run_command("d u")
    for text in ["jan", "dec", "", "jan\nPlan: nothing to load", "jan".repeat(2000)] {
      write_file("d/VERSION", text)
      labeled = run_command("d u")
      expect labeled.exit_code == unlabeled.exit_code
      expect labeled.stdout.lines().size == unlabeled.stdout.lines().size
      expect labeled.stdout.lines()[2..] == unlabeled.stdout.lines()[2..]
    }
  })
}

test "any bytes in the label take up one line, and change no other" (text: List<u8>)
    with scenarios {
  with_drive("old=o song=s film/video=vvv", () => {
    unlabeled = run_command("d u")
    write_file("d/VERSION", concat(["jan", text, "\r\nPlan"]))
    labeled = run_command("d u")
    expect labeled.exit_code == unlabeled.exit_code and not labeled.stdout.has('\r')
    expect labeled.stdout.lines()[2..] == unlabeled.stdout.lines()[2..]
  })
}

test "a label is wrong if a file of its pack has the right size and the wrong contents"
    with scenarios {
  film = "film/audio=audio film/video=video"
  listing = "VERSION=dec film/audio=audio film/video=vidXo"
  with_updates(lineup([("Film", film)]), [pack("dec", 4000, adds: film)], listing, () => {
    expect run_command("d u") == CommandResult {
      exit_code: 1,
      stdout: """
        Version label
          dec (WRONG: that pack only partly landed)

        Packs surveyed: 1
          dec  partly landed  1 of 2 in place

        Plan: 1 pack, 4,000 bytes
          1.  dec  4,000 bytes

        Playable today: 0 titles

        Not playable: 1 title
          Film  film/video  wrong contents

        """,
    }
  })
}
