// The option --delete-first.
import server/scenarios { CommandResult, run_command }
import ../main { with_updates }
import ../manifests { Lineup, Pack }
import ../samples { lineup, pack }
import ./needs_a_look { warning }
import ./withdrawn_titles { harbor }

const attic = "attic/video=attic"

// Two films, which `glacier` and `paper` bring in that order.
fn two_films(withdrawn: [(Str, Str)]) -> Lineup {
  lineup(
    [("Glacier Run", "glacier/video=glacier"), ("Paper Moons", "paper/video=paper")],
    withdrawn,
  )
}

fn glacier() -> Pack { pack("dec", 4000, adds: "glacier/video=glacier", month: 2) }

fn paper(removes: Str = "") -> Pack {
  pack("jan", 3000, "glacier/video=glacier", "paper/video=paper", removes, month: 3)
}

test "--delete-first puts the paths to delete ahead of the plan" with scenarios {
  packs = [pack("nov", 2000, adds: harbor), glacier(), paper()]
  with_updates(two_films([("Harbor Lights", harbor)]), packs, "VERSION=nov {harbor}", () => {
    expect run_command("--delete-first d u") == CommandResult {
      exit_code: 4,
      stdout: """
        Version label
          nov (this month's is jan)

        Packs surveyed: 3
          nov  landed      2 of 2 in place
          dec  not landed  0 of 1 in place
          jan  not landed  0 of 1 in place

        First delete by hand: 2 paths
          harbor/audio
          harbor/video

        Plan: 2 packs, 7,000 bytes
          1.  dec  4,000 bytes
          2.  jan  3,000 bytes

        Playable today: 1 title
          Harbor Lights  (WITHDRAWN)

        Not playable: 2 titles
          Glacier Run  glacier/video  missing
          Paper Moons  paper/video    missing

        Withdrawn, still aboard: 1 title
          Harbor Lights  harbor/audio
          Harbor Lights  harbor/video

        """,
    }
  })
}

test "--delete-first works with --by-hand, and doesn't imply it" with scenarios {
  wanted = two_films([("Harbor Lights", harbor)])
  full = Pack {
    ..paper("harbor/audio harbor/video"),
    name: "jan-full",
    bytes: 9000,
    requires: Map(),
    adds: wanted.files(),
  }

  listing = "VERSION=dec glacier/video=glacier {harbor}"
  with_updates(wanted, [glacier(), paper(), full], listing, () => {
    options = each("--delete-first --by-hand", "--by-hand --delete-first")
    expect run_command("{options} d u") == CommandResult {
      exit_code: 4,
      stdout: """
        Version label
          dec (this month's is jan)

        Packs surveyed: 3
          dec       landed      1 of 1 in place
          jan       not landed  0 of 1 in place
          jan-full  not landed  1 of 2 in place, 0 of 2 removed

        First delete by hand: 2 paths
          harbor/audio
          harbor/video

        Plan: 1 pack, 3,000 bytes
          1.  jan  3,000 bytes

        Playable today: 2 titles
          Glacier Run
          Harbor Lights  (WITHDRAWN)

        Not playable: 1 title
          Paper Moons  paper/video  missing

        Withdrawn, still aboard: 1 title
          Harbor Lights  harbor/audio
          Harbor Lights  harbor/video

        """,
    }

    expect run_command("--delete-first d u") == CommandResult {
      exit_code: 1,
      stdout: """
        Version label
          dec (this month's is jan)

        Packs surveyed: 3
          dec       landed      1 of 1 in place
          jan       not landed  0 of 1 in place
          jan-full  not landed  1 of 2 in place, 0 of 2 removed

        Plan: 1 pack, 9,000 bytes
          1.  jan-full  9,000 bytes

        Playable today: 2 titles
          Glacier Run
          Harbor Lights  (WITHDRAWN)

        Not playable: 1 title
          Paper Moons  paper/video  missing

        Withdrawn, still aboard: 1 title
          Harbor Lights  harbor/audio
          Harbor Lights  harbor/video

        """,
    }
  })
}

test "the paths to delete go first even when there's nothing to load" with scenarios {
  listing = "VERSION=jan glacier/video=glacier paper/video=paper attic/video/stray=x"
  with_updates(two_films([("Attic", attic)]), [glacier(), paper()], listing, () => {
    expect run_command("--delete-first d u") == CommandResult {
      exit_code: 4,
      stdout: """
        Version label
          jan (WRONG: withdrawn titles are still aboard)

        Packs surveyed: 2
          dec  landed  1 of 1 in place
          jan  landed  1 of 1 in place

        Needs a look: 1 path
          attic/video  not a regular file, or behind a link

        First delete by hand: 1 path
          attic/video  {warning}

        Plan: nothing to load, since the drive has the whole lineup

        Playable today: 2 titles
          Glacier Run
          Paper Moons

        Withdrawn, still aboard: 1 title
          Attic  attic/video

        """,
    }
  })
}

test "a path that the plan clears isn't to be deleted first" with scenarios {
  wanted = two_films([("Harbor Lights", harbor), ("Attic", attic)])
  listing = "VERSION=dec glacier/video=glacier {harbor} attic/video=att"
  with_updates(wanted, [glacier(), paper(removes: "harbor/audio harbor/video")], listing, () => {
    expect run_command("--by-hand --delete-first d u") == CommandResult {
      exit_code: 4,
      stdout: """
        Version label
          dec (this month's is jan)

        Packs surveyed: 2
          dec  landed      1 of 1 in place
          jan  not landed  0 of 1 in place, 0 of 2 removed

        First delete by hand: 1 path
          attic/video

        Plan: 1 pack, 3,000 bytes
          1.  jan  3,000 bytes

        Playable today: 2 titles
          Glacier Run
          Harbor Lights  (WITHDRAWN)

        Not playable: 1 title
          Paper Moons  paper/video  missing

        Withdrawn, still aboard: 2 titles
          Attic          attic/video
          Harbor Lights  harbor/audio
          Harbor Lights  harbor/video

        """,
    }
  })
}

test "nothing is to be deleted first if the lineup is out of reach" with scenarios {
  listing = "VERSION=dec glacier/video=glacier {attic}"
  with_updates(two_films([("Attic", attic)]), [glacier()], listing, () => {
    expect run_command("--delete-first d u") == CommandResult {
      exit_code: 3,
      stdout: """
        Version label
          dec (this month's is jan)

        Packs surveyed: 1
          dec  landed  1 of 1 in place

        Plan: no sequence of these packs reaches the lineup
          paper/video  the lineup needs it, the drive has no good copy, and no pack adds one

        Playable today: 2 titles
          Glacier Run
          Attic        (WITHDRAWN)

        Not playable: 1 title
          Paper Moons  paper/video  missing

        Withdrawn, still aboard: 1 title
          Attic  attic/video

        """,
    }
  })
}

test "a path that a pack of the plan requires or adds is still deleted after it" with scenarios {
  wanted = two_films([("Harbor Lights", harbor), ("Attic", attic)])
  (dec, on_drive) = each(
    (pack("dec", 4000, "harbor/audio=audio", "glacier/video=glacier"), harbor[..]),
    (pack("dec", 4000, adds: "glacier/video=glacier harbor/audio=audio"), harbor[..]),
    (pack("dec", 4000, adds: "glacier/video=glacier harbor/audio=audio"), "harbor/video=video"),
  )

  // This one isn't in the plan, so it holds nothing back.
  unused = pack("extras", 10, requires: attic, adds: "harbor/video=video")
  with_updates(wanted, [dec, paper(), unused], "{attic} {on_drive}", () => {
    result = run_command("--delete-first d u")
    expect result.exit_code == 4 and result.stdout.contains("""
      First delete by hand: 2 paths
        attic/video
        harbor/video

      Plan: 2 packs, 7,000 bytes
        1.  dec  4,000 bytes
        2.  jan  3,000 bytes

      Then delete by hand: 1 path
        harbor/audio

      Playable today
      """)
  })
}

test "if every path has to wait for the plan, --delete-first changes nothing" with scenarios {
  jan = pack("jan", 3000, requires: attic, adds: "paper/video=paper {harbor}")
  wanted = two_films([("Harbor Lights", harbor), ("Attic", attic)])
  with_updates(wanted, [glacier(), jan], attic, () => {
    result = run_command("--delete-first d u")
    expect result == run_command("d u") and result.stdout.contains("Then delete by hand: 3 paths")
  })
}
