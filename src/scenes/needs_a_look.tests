// "Needs a look", and the warning beside a path to delete that's listed there.
import file_details
import io
import server/scenarios { CommandResult, remove_file, run_command, write_file }
import ../main { with_updates }
import ../manifests { Pack }
import ../samples { lineup, pack, titles }

pub const warning = "(needs a look first: never delete through a link)"

test "trouble that makes a plan dearer, or is in its way, needs a look" with scenarios {
  packs = [
    pack("jan", 4000, requires: "base/index=index", adds: "film/video=film"),
    pack("jan-full", 400_000, adds: "film/video=film"),
  ]

  wanted = lineup([("Film", "film/video=film")])
  with_updates(wanted, packs, "VERSION=dec base/index/stray=x film=x", () => {
    expect run_command("d u") == CommandResult {
      exit_code: 1,
      stdout: """
        Version label
          dec (this month's is jan)

        Packs surveyed: 2
          jan       not landed  0 of 1 in place
          jan-full  not landed  0 of 1 in place

        Needs a look: 2 paths
          base/index  not a regular file, or behind a link
          film/video  a file is in place of its folder

        Plan: 1 pack, 400,000 bytes
          1.  jan-full  400,000 bytes

        Playable today: 0 titles

        Not playable: 1 title
          Film  film/video  missing

        """,
    }
  })
}

test "trouble needs a look on a drive that's up to date, but a wrong or missing file doesn't"
    with scenarios {
  jan = pack("jan", 10, adds: "film/video=film", removes: "old/audio old/subs old/video")
  listing = "VERSION=jan film/video=film old/video/stray=x old/audio=cut"
  with_updates(lineup([("Film", "film/video=film")]), [jan], listing, () => {
    expect run_command("d u") == CommandResult {
      exit_code: 0,
      stdout: """
        Version label
          jan (the survey agrees)

        Packs surveyed: 1
          jan  partly landed  1 of 1 in place, 1 of 3 removed

        Needs a look: 1 path
          old/video  not a regular file, or behind a link

        Plan: nothing to load, since the drive has the whole lineup

        Playable today: 1 title
          Film

        """,
    }
  })
}

test "what needs a look comes ahead of all that's to be deleted or loaded" with scenarios {
  wanted = lineup([("Film", "film/video=film"), ("New", "new/video=new")], withdrawn: [
    ("Harbor", "harbor/video=harbor"),
    ("Old", "old/video=old"),
    ("Promo", "promo/video=promo"),
  ])

  jan = pack("jan", 3000, adds: "new/video=new promo/video=promo")
  listing = "VERSION=dec film/video=film harbor/video=harbor promo/video/x=x"
  with_updates(wanted, [jan], listing, () => {
    // As a link, `old` makes `old/video` the lineup's own film.
    if each(true, false) {
      file_details.make_symlink("film", "d/old")
    } else {
      write_file("d/old/video/x", "x")
    }

    expect run_command("--delete-first d u") == CommandResult {
      exit_code: 4,
      stdout: """
        Version label
          dec (this month's is jan)

        Packs surveyed: 1
          jan  not landed  0 of 2 in place

        Needs a look: 2 paths
          old/video    not a regular file, or behind a link
          promo/video  not a regular file, or behind a link

        First delete by hand: 2 paths
          harbor/video
          old/video     {warning}

        Plan: 1 pack, 3,000 bytes
          1.  jan  3,000 bytes

        Then delete by hand: 1 path
          promo/video  {warning}

        Playable today: 2 titles
          Film
          Harbor  (WITHDRAWN)

        Not playable: 1 title
          New  new/video  missing

        Withdrawn, still aboard: 3 titles
          Harbor  harbor/video
          Old     old/video
          Promo   promo/video

        """,
    }
  })
}

// What may stand at a path or above it, and the trouble that it is in each place.
table Thing      | at_path: Str                           | above_path: Str {
  nothing        | ""                                     | ""
  right_file     | ""                                     | "a file is in place of its folder"
  wrong_file     | ""                                     | "a file is in place of its folder"
  short_file     | ""                                     | "a file is in place of its folder"
  locked_file    | "can't be read: access is denied"      | "a file is in place of its folder"
  pipe           | "not a regular file, or behind a link" | "a file is in place of its folder"
  folder         | "not a regular file, or behind a link" | ""
  locked_folder  | "not a regular file, or behind a link" | "can't be read: access is denied"
  link_to_file   | "not a regular file, or behind a link" | "not a regular file, or behind a link"
  link_to_folder | "not a regular file, or behind a link" | "not a regular file, or behind a link"
  broken_link    | "not a regular file, or behind a link" | "not a regular file, or behind a link"
}

// Puts it at this path, where the right file would hold "one".
fn put(thing: Thing, path: Str) {
  place = Path.inside("d", path) else panic("it's below the drive")
  write_file("d/{path}", "one")  // This makes its folders.
  if thing is not :right_file | :locked_file { remove_file("d/{path}") }
  match thing {
    :nothing | :right_file => {}
    :wrong_file => write_file("d/{path}", "two")
    :short_file => write_file("d/{path}", "")
    :locked_file => file_details.chmod(place, 0)
    :pipe => file_details.make_pipe(place, 0o600)
    :folder => io.make_folders(place)
    :locked_folder => {
      io.make_folders(place)
      file_details.chmod(place, 0)
    }
    :link_to_file => file_details.make_symlink("/here/d/unrelated", place)
    :link_to_folder => file_details.make_symlink(".", place)
    :broken_link => file_details.make_symlink("nowhere", place)
  }
}

test "a path needs a look just when something is in its way, whichever list names it"
    with scenarios {
  set_time_limit(120s)
  (thing, place) = (each(Thing.all), each("a", "a/b", "a/b/c"))
  list = each("lineup", "requires", "adds", "removes", "titles")
  wanted = lineup([("Film", if list == "lineup" { "a/b/c=one" } else { "film=one" })])
  naming = match list {
    "requires" => pack(requires: "a/b/c=one")
    "adds" => pack(adds: "a/b/c=one film=one")
    "removes" => pack(removes: "a/b/c")
    "titles" => Pack { ..pack(), titles: titles([("Old", "a/b/c=one")]) }
    else => pack()
  }

  with_updates(wanted, [naming], "", () => {
    put(thing, place)
    sections = run_command("d u").stdout.split_text("\n\n").list()
    trouble = if place == "a/b/c" { thing.at_path } else { thing.above_path }

    // A file that's only ever removed isn't read.
    is_unread = list == "removes" and place == "a/b/c" and thing is :locked_file
    if trouble == "" or is_unread {
      expect sections[2].starts_with("Plan") and sections[3].starts_with("Playable today")
    } else {
      expect sections[2] == "Needs a look: 1 path\n  a/b/c  {trouble}"
    }
  })
}

test "a withdrawn path is to be deleted unless it's missing, whatever is at it or above it"
    with scenarios {
  set_time_limit(120s)
  (thing, place) = (each(Thing.all), each("a", "a/b"))
  wanted = lineup([("Film", "film=one")], withdrawn: [("Old", "a/b=one"), ("Older", "a/b=two")])
  with_updates(wanted, [pack()], "film=one", () => {
    put(thing, place)
    result = run_command("d u")
    is_missing = if place == "a/b" {
      thing is :nothing
    } else {
      thing is not :locked_folder | :link_to_file | :link_to_folder | :broken_link
    }

    if is_missing {
      expect result.exit_code == 0 and not result.stdout.contains("aboard")
    } else {
      is_trouble = place == "a" or thing.at_path != ""
      row = if is_trouble { "a/b  {warning}" } else { "a/b" }
      expect result.exit_code == 4
        and result.stdout.contains("Then delete by hand: 1 path\n  {row}\n\n")
      expect result.stdout.ends_with("still aboard: 2 titles\n  Old    a/b\n  Older  a/b\n")
    }
  })
}

test "whatever is in a path's way, nobody is told to delete or load it unwarned" with scenarios {
  set_time_limit(120s)
  (thing, place) = (each(Thing.all), each("a", "a/b"))
  (is_wanted, adds) = each((true, "a/b=one"), (false, "a/b=one"), (false, ""))
  wanted = if is_wanted {
    lineup([("Film", "film=one a/b=one")])
  } else {
    lineup([("Film", "film=one")], withdrawn: [("Old", "a/b=one")])
  }

  with_updates(wanted, [pack(adds: "film=one {adds}")], "", () => {
    put(thing, place)
    is_trouble = (if place == "a/b" { thing.at_path } else { thing.above_path }) != ""
    for options in ["", "--by-hand ", "--delete-first "] {
      var is_warned = false
      for section in run_command("{options}d u").stdout.split_text("\n\n") {
        (heading, _) = section.cut('\n')
        if heading.starts_with("Needs a look") { is_warned = section.contains("\n  a/b  ") }
        if heading.starts_with("Plan") { expect is_warned == is_trouble }
        if heading.contains("delete by hand") {
          expect is_warned == is_trouble
          expect section.lines()[1..] == [if is_trouble { "  a/b  {warning}" } else { "  a/b" }]
        }
      }
    }
  })
}
