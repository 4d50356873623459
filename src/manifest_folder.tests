import system { FakeDisk }
import ./catalog { film }
import ./samples { pack }

with Fs, Disk, FileInfo, FileControl = FakeDisk.new()

test "loads the packs in order of release, and skips other files" {
  Fs.write_file("u/lineup.json", json.encode(film()))
  Fs.write_file("u/packs/1.json", json.encode(pack("feb", month: 2)))
  Fs.write_file("u/packs/2.JSON", json.encode(pack("jan", month: 1)))
  Fs.write_file("u/packs/._1.json", "left by a Mac")
  Fs.write_file("u/packs/1.tar", "the pack itself")
  expect load("u") == Catalog { lineup: film(), packs: [pack("jan"), pack("feb", month: 2)] }
}

test "a manifest that can't be used is named" {
  expect load("u") fails BadCatalog { message: `"u/lineup.json": no such file or folder` }
  Fs.write_file("u/lineup.json", json.encode(film()))
  expect load("u") fails BadCatalog { message: `"u/packs": no such file or folder` }
  Fs.write_file("u/packs/1.json", json.encode(pack(adds: "a=1", removes: "a")))
  expect load("u") fails BadCatalog { message: `"u/packs/1.json": "a" is both added and removed` }
}
