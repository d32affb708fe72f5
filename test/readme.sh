#!/bin/sh
# Runs each of README.md's examples. It has to print just what the comments after its calls of
# Console.print say.
set -eu

mkdir -p tmp
folder=$(mktemp -d tmp/readme_XXXXXX)
trap 'rm -rf "$folder"' EXIT

# Each example is named for the line that it starts on. In here, the package's name has no scope.
awk -v folder="$folder" '
  /^```stet/ { example = folder "/line_" NR ".stet"; next }
  /^```/ { example = "" }
  example { sub("^import local/", "import "); print > example }
' README.md

for example in "$folder"/line_*.stet; do
  echo "running $example"
  sed -n 's|.*Console\.print(.*)  *// ||p' "$example" > "$folder/shown"
  stet run "$example" > "$folder/printed"
  diff "$folder/shown" "$folder/printed"
done
