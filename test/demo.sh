#!/bin/sh
# The demo prints what README.md says that it does.
set -e
project=$(dirname "$0")/..
code=0
"$PROGRAM" "$project/demo/drive" "$project/demo/updates" > out || code=$?
[ "$code" = 1 ]
sed -n '/^```text$/,/^```$/p' "$project/README.md" | grep -v '^```' | diff - out
