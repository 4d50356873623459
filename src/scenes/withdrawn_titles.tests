// Withdrawn titles: what's aboard, and whether packs or the technician clear it.
import server/scenarios { CommandResult, run_command }
import ../main { with_updates }
import ../manifests { Pack }
import ../samples { lineup, pack, titles }
import ./needs_a_look { warning }

pub const harbor = "harbor/video=video harbor/audio=audio"

fn january() -> Pack {
  pack("jan", 3000, adds: "paper/video=paper", removes: "harbor/audio harbor/video", month: 2)
}

test "a pack whose removals never ran is loaded again" with scenarios {
  wanted = lineup([("Paper Moons", "paper/video=paper")], [("Harbor Lights", harbor)])
  with_updates(wanted, [january()], "VERSION=jan paper/video=paper {harbor}", () => {
    expect run_command("d u") == CommandResult {
      exit_code: 1,
      stdout: """
        Version label
          jan (WRONG: withdrawn titles are still aboard)

        Packs surveyed: 1
          jan  partly landed  1 of 1 in place, 0 of 2 removed

        Plan: 1 pack, 3,000 bytes
          1.  jan  3,000 bytes

        Playable today: 2 titles
          Paper Moons
          Harbor Lights  (WITHDRAWN)

        Withdrawn, still aboard: 1 title
          Harbor Lights  harbor/audio
          Harbor Lights  harbor/video

        """,
    }
  })
}

test "the cheapest pack would bring a film back, so it's only for --by-hand" with scenarios {
  wanted = lineup(
    [("Glacier Run", "glacier/video=glacier"), ("Paper Moons", "paper/video=paper")],
    withdrawn: [("Harbor Lights", harbor)],
  )

  dec = pack("dec", 4000, adds: "glacier/video=glacier {harbor}")
  full = Pack { ..january(), name: "jan-full", bytes: 6500, adds: wanted.files() }
  survey = """
    Version label
      jan (WRONG: the drive lacks some of that lineup)

    Packs surveyed: 3
      dec       not landed  0 of 3 in place, 2 changed by later packs
      jan       landed      1 of 1 in place, 2 of 2 removed
      jan-full  not landed  1 of 2 in place, 2 of 2 removed
    """

  playable = """
    Playable today: 1 title
      Paper Moons

    Not playable: 1 title
      Glacier Run  glacier/video  missing
    """

  with_updates(wanted, [dec, january(), full], "VERSION=jan paper/video=paper", () => {
    expect run_command("d u") == CommandResult {
      exit_code: 1,
      stdout: """
        {survey}

        Plan: 1 pack, 6,500 bytes
          1.  jan-full  6,500 bytes

        {playable}

        """,
    }

    expect run_command("--by-hand d u") == CommandResult {
      exit_code: 4,
      stdout: """
        {survey}

        Plan: 1 pack, 4,000 bytes
          1.  dec  4,000 bytes

        Then delete by hand: 2 paths
          harbor/audio
          harbor/video

        {playable}

        """,
    }
  })
}

test "a withdrawn file may meet a requirement before it goes" with scenarios {
  wanted = lineup(
    [("Paper Moons", "intro=intro slot/video=paper")],
    [("Harbor Lights", "intro=intro slot/video=harbor harbor/audio=audio harbor/subs=subs")],
  )

  packs = [
    pack("purge", 10, removes: "harbor/audio harbor/subs"),
    pack("jan", 3000, requires: "harbor/audio=audio", adds: "slot/video=paper", month: 2),
  ]

  listing = "VERSION=dec intro=intro slot/video=harbor harbor/audio=audio harbor/subs=s"
  with_updates(wanted, packs, listing, () => {
    expect run_command("d u") == CommandResult {
      exit_code: 1,
      stdout: """
        Version label
          dec (this month's is jan)

        Packs surveyed: 2
          purge  not landed  0 of 2 removed
          jan    not landed  0 of 1 in place

        Plan: 2 packs, 3,010 bytes
          1.  jan    3,000 bytes
          2.  purge  10 bytes

        Playable today: 0 titles

        Not playable: 1 title
          Paper Moons  slot/video  wrong size: 6 bytes, should be 5

        Withdrawn, still aboard: 1 title
          Harbor Lights  harbor/audio
          Harbor Lights  harbor/subs
          Harbor Lights  slot/video

        """,
    }
  })
}

test "a part that's shared with the lineup isn't aboard" with scenarios {
  wanted = lineup([("Paper Moons", "intro=intro paper/video=paper")], withdrawn: [
    ("Harbor Lights", "intro=intro {harbor}"[..]),
  ])

  with_updates(wanted, [january()], "VERSION=jan intro=intro paper/video=paper", () => {
    expect run_command(each("d u", "--by-hand d u")) == CommandResult {
      exit_code: 0,
      stdout: """
        Version label
          jan (the survey agrees)

        Packs surveyed: 1
          jan  landed  1 of 1 in place, 2 of 2 removed

        Plan: nothing to load, since the drive has the whole lineup

        Playable today: 1 title
          Paper Moons

        """,
    }
  })
}

test "what no pack removes is left to delete by hand" with scenarios {
  wanted = lineup([("Paper Moons", "paper/video=paper")], withdrawn: [
    ("Harbor Lights", harbor),
    ("Attic", "attic/video=attic"),
  ])

  nov = Pack {
    ..pack("nov", 2000, adds: "harbor/sd=sd jazz/album=jazz"),
    titles: titles([("Harbor Lights", "harbor/sd=sd"), ("Late Jazz", "jazz/album=jazz")]),
  }

  removes = "attic/video harbor/audio harbor/video"
  jan = pack("jan", 3000, adds: "paper/video=paper", removes: removes, month: 3)
  listing = "VERSION=jan paper/video=paper harbor/sd=sd jazz/album=jazz attic/video/stray=x"
  with_updates(wanted, [nov, jan], listing, () => {
    expect run_command("d u") == CommandResult {
      exit_code: 4,
      stdout: """
        Version label
          jan (WRONG: withdrawn titles are still aboard)

        Packs surveyed: 2
          nov  landed         2 of 2 in place
          jan  partly landed  1 of 1 in place, 2 of 3 removed

        Needs a look: 1 path
          attic/video  not a regular file, or behind a link

        Plan: nothing to load, since the drive has the whole lineup

        Then delete by hand: 2 paths
          attic/video  {warning}
          harbor/sd

        Playable today: 3 titles
          Paper Moons
          Harbor Lights  (WITHDRAWN)
          Late Jazz      (not in this month's lineup)

        Withdrawn, still aboard: 2 titles
          Attic          attic/video
          Harbor Lights  harbor/sd

        """,
    }
  })
}

test "what's aboard is reported even if the lineup is out of reach" with scenarios {
  wanted = lineup([("Paper Moons", "paper/video=paper")], [("Harbor Lights", harbor)])
  purge = pack("purge", 10, removes: "harbor/video")
  with_updates(wanted, [purge], "VERSION=dec harbor/video=video", () => {
    expect run_command("d u") == CommandResult {
      exit_code: 3,
      stdout: """
        Version label
          dec (this month's is jan)

        Packs surveyed: 1
          purge  not landed  0 of 1 removed

        Plan: no sequence of these packs reaches the lineup
          paper/video  the lineup needs it, the drive has no good copy, and no pack adds one

        Playable today: 0 titles

        Not playable: 1 title
          Paper Moons  paper/video  missing

        Withdrawn, still aboard: 1 title
          Harbor Lights  harbor/video

        """,
    }
  })
}
