#!/bin/sh
# The large library again, with a film whose size doesn't fit in 32 bits.
# Run it from the project's top, after building.
set -e
project=$PWD
scratch=$(mktemp -d)
trap 'rm -rf "$scratch"' EXIT
cd "$scratch"
FILM_MIB=4096 PROGRAM="$project/tmp/main" "$project/test/large.py"
