// Paths with characters that can't be seen.
import server/scenarios { CommandResult, run_command, write_file }
import ../main { with_updates }
import ../manifests { Pack }
import ../samples { content, lineup, pack }
import ./needs_a_look { warning }

test "a path's invisible characters are written out, so that it isn't taken for another"
    with scenarios {
  odd = Map.of_pairs([(copy "a\tb/video", content("v")), (copy `a\u0009b/audio`, content("a"))])
  (old_film, summer) = ("film\u{200e}/video=old film_2/video=two", "été/video=summer")
  var wanted = lineup([("New", "film/video=new")], [("Old", old_film), ("Summer", summer)])
  wanted.titles["Odd"] = odd
  jan = Pack { ..pack("jan", 3000), adds: odd }
  with_updates(wanted, [jan], "VERSION=dec film/video=new {old_film} {summer}", () => {
    expect run_command("d u") == CommandResult {
      exit_code: 4,
      stdout: """
        Version label
          dec (this month's is jan)

        Packs surveyed: 1
          jan  not landed  0 of 2 in place

        Plan: 1 pack, 3,000 bytes
          1.  jan  3,000 bytes

        Then delete by hand: 3 paths
          film_2/video
          film\\u200e/video
          été/video

        Playable today: 3 titles
          New
          Old     (WITHDRAWN)
          Summer  (WITHDRAWN)

        Not playable: 1 title
          Odd  a\\u0009b/video   missing
          Odd  a\\\\u0009b/audio  missing

        Withdrawn, still aboard: 2 titles
          Old     film_2/video
          Old     film\\u200e/video
          Summer  été/video

        """,
    }
  })
}

test "a space that ends a path is written out only before the warning" with scenarios {
  attic = "attic "
  var wanted = lineup([("Film", "film/video=video")], [("Key", "key/video=key")])
  wanted.withdrawn["Attic"] = Map.of_pairs([(copy attic, content("attic"))])
  jan = pack("jan", 3000, requires: "key/video=key", adds: "film/video=video")
  with_updates(wanted, [jan], "VERSION=dec key/video=key", () => {
    write_file("d/{attic}/stray", "x")
    expect run_command("--delete-first d u") == CommandResult {
      exit_code: 4,
      stdout: """
        Version label
          dec (this month's is jan)

        Packs surveyed: 1
          jan  not landed  0 of 1 in place

        Needs a look: 1 path
          {attic}  not a regular file, or behind a link

        First delete by hand: 1 path
          attic\\u0020  {warning}

        Plan: 1 pack, 3,000 bytes
          1.  jan  3,000 bytes

        Then delete by hand: 1 path
          key/video

        Playable today: 1 title
          Key  (WITHDRAWN)

        Not playable: 1 title
          Film  film/video  missing

        Withdrawn, still aboard: 2 titles
          Attic  {attic}
          Key    key/video

        """,
    }
  })
}
