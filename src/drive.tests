import system { FakeDisk }
import ./samples { content }

with Fs, Disk, FileInfo, FileControl = FakeDisk.new()

// Surveys one path of the folder "d", where a file should have three bytes.
fn finding_at(path: Str) -> Finding {
  var sizes = Map<Text, List<Size>>()
  sizes[path] = [3]
  take_survey(io.Folder.open_to_read("d"), sizes).findings[path]
}

test "a file is hashed only if its size could be right" {
  Fs.write_file("d/film/whole", "abc")
  Fs.write_file("d/film/cut", "ab")
  expect finding_at("film/cut") == :wrong_size(2)
  expect Disk.read_at_yielding.calls.is_empty()
  expect finding_at("film/whole") == :hashed(content("abc"))
  expect not Disk.read_at_yielding.calls.is_empty()
}

test "a file is missing even if its folder is missing too, or is a file" {
  Fs.write_file("d/film/video", "abc")
  expect finding_at(each("film/audio", "other/audio", "film/video/audio")) == :missing
}

test "a file is missing even in a folder that can be searched but not listed" {
  Fs.write_file("d/film/video", "abc")
  file_details.chmod("d/film", 0o100)
  expect finding_at("film/audio") == :missing
}

test "links, folders and pipes don't count as files" {
  Fs.write_file("d/real/video", "abc")
  file_details.make_symlink("real/video", "d/link")
  file_details.make_symlink("real", "d/linked")
  file_details.make_pipe("d/pipe", 0o600)
  expect finding_at(each("link", "linked/video", "real", "pipe")) == :not_a_file
}

test "a file that can't be read is a finding" {
  Fs.write_file("d/video", "abc")
  Disk.read_at_yielding.answer_next(:failed(:other))
  expect finding_at("video") == :unreadable(:other)
  file_details.chmod("d/video", 0)
  expect finding_at("video") == :unreadable(:denied)
}

test "trouble that isn't the file's ends the survey" {
  Fs.write_file("d/video", "abc")
  Disk.read_at_yielding.answer_next(:failed(:too_many))
  expect finding_at("video") fails io.Error { reason: :too_many, .. }
}

test "trouble in looking a file up ends the survey, and doesn't pass for a missing file" {
  Fs.write_file("d/video", "abc")
  top = io.Folder.open_to_read("d")
  FileInfo.stat.answer_next(:failed(:too_many))
  expect look_at(top, "video") fails io.Error { reason: :too_many, .. }
}

test "a name that's too long for the drive is a finding" {
  Fs.write_file("d/video", "abc")
  expect finding_at("a".repeat(300)) == :unreadable(:invalid)
  expect finding_at(each("missing/", "video/") + "a".repeat(300)) == :unreadable(:invalid)
}

test "a rewrite shows, even if it keeps the size and puts the time back" {
  Fs.write_file("d/video", "abc")
  top = io.Folder.open_to_read("d")
  before = look_at(top, "video")
  was = file_details.metadata("d/video", follow: false) else panic("it's there")
  expect look_at(top, "video") == before

  Fs.time += 1_000_000_000
  io.open_to_write("d/video").write_at(0, "x")
  file_details.set_times("d/video", was.modified, was.accessed)
  expect look_at(top, "video") != before
}

test "surveys share the lock, and a loader can't have it meanwhile" {
  Fs.write_file("d/video", "abc")
  _first = keep_loaders_out(io.Folder.open_to_read("d"))
  _second = keep_loaders_out(io.Folder.open_to_read("d"))
  expect io.lock("d/", 0s) fails io.Error { reason: :busy, .. }
}

test "a drive without locks can still be surveyed" {
  Fs.write_file("d/video", "abc")
  Fs.has_flock = false
  expect keep_loaders_out(io.Folder.open_to_read("d")) is none
}
