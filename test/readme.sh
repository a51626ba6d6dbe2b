#!/bin/sh
# Runs the commands that README.md shows after a "$", with the built program, $PROGRAM. They have to
# print just what it shows below them.
set -eu
project=$(dirname "$0")/..

mkdir tmp
ln -s "$PROGRAM" tmp/main
cp -R "$project/example" .

# An example runs from its first command to the next line that isn't indented.
awk '
  /^[^ ]/ { in_example = 0 }
  { line = substr($0, 5) }
  /^    \$ / { in_example = 1; in_sheet = /<<END$/; print substr(line, 3) > "commands"; next }
  in_sheet { print line > "commands"; in_sheet = line != "END"; next }
  in_example && line != "" { print line > "shown" }
' "$project/README.md"

sh -e commands > printed
grep -v '^$' printed | diff shown -
