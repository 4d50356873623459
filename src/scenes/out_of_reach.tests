// Exit code 3, and the reasons that the report gives for it.
import random
import server/scenarios { CommandResult, read_file, remove_file, run_command, write_file }
import ../main { with_drive, with_empty_drive, with_updates, write_manifests }
import ../samples { content, lineup, pack }
import ./drawing { draw_packs, paths }

test "a lineup that's out of reach exits with 3, and says what's lacking" with scenarios {
  with_drive("old=o", () => {
    remove_file("u/packs/nov.json")
    result = run_command("d u")
    expect result.exit_code == 3 and result.stdout.contains("""
      Plan: no sequence of these packs reaches the lineup
        song  the lineup needs it, the drive has no good copy, and no pack adds one
        song  dec needs it, the drive has no good copy, and no pack adds one

      """)
  })
}

test "a lacking file is named behind a chain of packs, but not where another pack will do"
    with scenarios {
  wanted = lineup([("Film", "film/audio=audio film/video=video"), ("Song", "song/audio=song")])
  packs = [
    pack("dec", 1000, "nov/index=index", "dec/index=dec"),
    pack("jan", 1000, "dec/index=dec", "film/video=video", month: 2),
    pack("songs", 100, adds: "song/audio=song", month: 3),
    pack("songs-patch", 10, "song/old=old", "song/audio=song", month: 4),
  ]

  with_updates(wanted, packs, "VERSION=nov nov/index=cut", () => {
    expect run_command("d u") == CommandResult {
      exit_code: 3,
      stdout: """
        Version label
          nov (this month's is jan)

        Packs surveyed: 4
          dec          not landed  0 of 1 in place
          jan          not landed  0 of 1 in place
          songs        not landed  0 of 1 in place
          songs-patch  not landed  0 of 1 in place

        Plan: no sequence of these packs reaches the lineup
          film/audio  the lineup needs it, the drive has no good copy, and no pack adds one
          nov/index   dec needs it, the drive has no good copy, and no pack adds one

        Playable today: 0 titles

        Not playable: 2 titles
          Film  film/audio  missing
          Film  film/video  missing
          Song  song/audio  missing

        """,
    }
  })
}

test "when packs undo each other, the report says what's lost" with scenarios {
  wanted = lineup([
    ("Classic", "classic/video=classic classic/audio=sound"),
    ("Menu", "menu=menu"),
    ("New", "new/video=new"),
  ])

  packs = [
    pack("jan", 10, adds: "new/video=new", removes: "classic/audio classic/video menu"),
    pack("jan-full", 900, adds: "new/video=new classic/video=remake! menu=menu"),
  ]

  listing = "VERSION=dec classic/video=classic classic/audio=sound menu=menu"
  with_updates(wanted, packs, listing, () => {
    expect run_command("d u") == CommandResult {
      exit_code: 3,
      stdout: """
        Version label
          dec (this month's is jan)

        Packs surveyed: 2
          jan       not landed     0 of 1 in place, 0 of 3 removed
          jan-full  partly landed  1 of 3 in place

        Plan: no sequence of these packs reaches the lineup
          The packs that it takes wait for each other or undo each other.
          jan removes or replaces classic/audio, which the lineup needs and no pack brings back.
          jan removes or replaces classic/video, which the lineup needs and no pack brings back.
          jan-full removes or replaces classic/video, which the lineup needs and no pack brings back.

        Playable today: 2 titles
          Classic
          Menu

        Not playable: 1 title
          New  new/video  missing

        """,
    }
  })
}

test "a file that would let a pack restore a removed film is named" with scenarios {
  wanted = lineup([("Classic", "classic/video=classic"), ("New", "new/video=new")])
  packs = [
    pack("nov", 1000, "oct/video=video oct/subtitles=subtitles", "classic/video=classic"),
    pack("jan", 1000, adds: "new/video=new", removes: "classic/video", month: 3),
  ]

  with_updates(wanted, packs, "VERSION=nov classic/video=classic oct/subtitles=bad", () => {
    expect run_command("d u") == CommandResult {
      exit_code: 3,
      stdout: """
        Version label
          nov (this month's is jan)

        Packs surveyed: 2
          nov  landed      1 of 1 in place
          jan  not landed  0 of 1 in place, 0 of 1 removed

        Plan: no sequence of these packs reaches the lineup
          oct/subtitles  nov needs it, the drive has no good copy, and no pack adds one
          oct/video      nov needs it, the drive has no good copy, and no pack adds one
          The packs that it takes wait for each other or undo each other.

        Playable today: 1 title
          Classic

        Not playable: 1 title
          New  new/video  missing

        """,
    }
  })
}

test "a lacking file behind another pack is named, but not one for a film that's safe"
    with scenarios {
  wanted = lineup([
    ("Classic", "classic/video=classic"),
    ("New", "new/video=new"),
    ("Jazz", "jazz/video=jazz"),
  ])

  packs = [
    pack("oct", 1000, "sep/video=sep", "jazz/video=jazz"),
    pack("dec", 1000, "nov/index=nov", "dec/index=dec", month: 2),
    pack("jan", 1000, adds: "new/video=new", removes: "classic/video", month: 3),
    pack("jan-patch", 200, "dec/index=dec", "new/video=new", month: 4),
  ]

  with_updates(wanted, packs, "VERSION=oct classic/video=classic jazz/video=jazz", () => {
    expect run_command("d u") == CommandResult {
      exit_code: 3,
      stdout: """
        Version label
          oct (this month's is jan)

        Packs surveyed: 4
          oct        landed      1 of 1 in place
          dec        not landed  0 of 1 in place
          jan        not landed  0 of 1 in place, 0 of 1 removed
          jan-patch  not landed  0 of 1 in place

        Plan: no sequence of these packs reaches the lineup
          nov/index  dec needs it, the drive has no good copy, and no pack adds one
          The packs that it takes wait for each other or undo each other.
          jan removes or replaces classic/video, which the lineup needs and no pack brings back.

        Playable today: 2 titles
          Classic
          Jazz

        Not playable: 1 title
          New  new/video  missing

        """,
    }
  })
}

// Runs the program on a random drive that lacks a new film, which every pack adds. Returns how many
// losses it had to report.
fn check_losses(seed: Int) -> Int {
  var rng = random.new(seed), packs = draw_packs(edit rng, 3)
  for edit drawn in packs { drawn.adds["new"] = content("one") }

  // The titles share a part, and don't have theirs in byte order.
  wanted = lineup([("One", "film/c=one b=one"), ("Two", "new=one b=one a=one")])
  write_manifests(wanted, packs)
  for path in paths {
    write_file("d/{path}", if rng.below(6) == 0 { "two" } else { "one" })
  }

  var expected = "", count = 0
  for each_pack in packs.sorted_by(listed => listed.released) {
    for path in ["a", "b", "film/c"] {
      is_only_copy = read_file("d/{path}") == "one"
        and packs.all(other => other.adds.get(path) != content("one"))
      if is_only_copy and (each_pack.removes.has(path) or each_pack.adds.has(path)) {
        expected.add("  {each_pack.name} removes or replaces {path}, ")
        expected.add("which the lineup needs and no pack brings back.\n")
        count += 1
      }
    }
  }

  printed = run_command("d u").stdout
  (_, some(rest)) = printed.cut_text("or undo each other.\n") else {
    expect not printed.contains("removes or replaces")
    return 0
  }

  expect rest.starts_with("{expected}\nPlayable today")
  count
}

test "where packs are said to undo each other, each loss of an only copy is named" with scenarios {
  set_time_limit(120s)
  with_empty_drive(() => {
    counts = List.filled_by(150, seed => check_losses(seed))
    expect counts.count(count => count >= 2) >= 10
  })
}
