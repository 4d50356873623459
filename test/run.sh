#!/bin/sh
# Tests the output and exit codes of the built program, $PROGRAM. It runs in an empty folder.
set -eu

# Runs a command, saves what it prints in the files out and err, and checks its exit code.
expect_exit() {
  expected_code=$1
  shift
  code=0
  "$@" > out 2> err || code=$?
  if [ "$code" != "$expected_code" ]; then
    echo "$*: expected exit code $expected_code, but got $code: $(cat err)"
    exit 1
  fi
}

expect_text() {
  grep -qF -- "$2" "$1" || { echo "expected '$2' in $1, but got: $(cat "$1")"; exit 1; }
}

# Prints a file's entry for a manifest.
entry() {
  printf '"%s": {"size": %s, "sha256": "%s"}' \
    "$1" "$(wc -c < "drive/$1")" "$(sha256sum < "drive/$1" | cut -c 1-64)"
}

mkdir -p drive/film updates/packs
head -c 3000000 /dev/urandom > drive/film/video
cp drive/film/video video
echo "{\"version\": \"jan\", \"titles\": {\"Film\": {$(entry film/video)}}}" > updates/lineup.json
expect_exit 0 "$PROGRAM" drive updates
expect_text out 'Playable today: 1 title'

# A loader's lock keeps a survey out, and another survey's doesn't.
expect_exit 2 flock --exclusive drive "$PROGRAM" drive updates
expect_text err 'locked the drive'
expect_exit 0 flock --shared drive "$PROGRAM" drive updates

# A survey changes nothing.
find drive updates -printf '%p %s %C@\n' > before
expect_exit 0 "$PROGRAM" drive updates
find drive updates -printf '%p %s %C@\n' | diff before -

expect_unplayable() {
  expect_exit 3 "$PROGRAM" drive updates
  expect_text out 'Playable today: 0 titles'
  expect_text out "$1"
}

# Damage that keeps the size and the time
printf 'damaged!' | dd of=drive/film/video bs=1 seek=2999992 conv=notrunc status=none
touch -r video drive/film/video
expect_unplayable 'wrong contents'

# A link to a good copy that won't be on the aircraft
ln -sf "$PWD/video" drive/film/video
expect_unplayable 'behind a link'

# A pipe, which would block forever if it were opened
rm drive/film/video
mkfifo drive/film/video drive/VERSION
expect_unplayable 'not a regular file'

# A pipe in place of a folder
rm -r drive/film
mkfifo drive/film
expect_unplayable 'film/video  a file is in place of its folder'
expect_text out 'film/video  missing'

expect_exit 2 "$PROGRAM" missing updates
expect_text err 'no such file or folder'

expect_exit 0 "$PROGRAM" --help
expect_text out usage
expect_text out --delete-first
