#!/bin/sh
# Runs each of README.md's examples. It has to print just what the comments after its calls of
# Console.print say. Then checks that README.md's recipes are the ones that are proved, and that its
# list of definitions leads to them.
set -eu

mkdir -p tmp
folder=$(mktemp -d tmp/readme_XXXXXX)
trap 'rm -rf "$folder"' EXIT

# Each example is named for the line that it starts on. In here, the package's name has no scope.
awk -v folder="$folder" '
  /^```stet/ { example = folder "/line_" NR ".stet"; next }
  /^```/ { example = "" }
  example { sub("^import local/", "import "); print > example }
' README.md

for example in "$folder"/line_*.stet; do
  echo "running $example"
  sed -n 's|.*Console\.print(.*)  *// ||p' "$example" > "$folder/shown"
  stet run "$example" > "$folder/printed"
  diff "$folder/shown" "$folder/printed"
done

# A recipe is its file's first public function, without the proofs and the blank lines.
for recipe in *_recipe.stet; do
  echo "comparing $recipe"
  name=$(sed -n 's/^pub fn \([a-z_]*\)(.*/\1/p' "$recipe" | head -n 1)
  its_lines="/^fn $name(/,/^}/p"
  stet doc "$recipe" --code | sed 's/^ *[0-9]* | //; s/^pub //' > "$folder/code"
  sed -n "$its_lines" "$folder/code" | grep . > "$folder/proved"
  sed -n "$its_lines" README.md | grep . | diff "$folder/proved" -
done

# Each definition that the proofs rest on has to be in the file that README.md gives for it.
grep '^- [a-z_]*\.stet ' README.md > "$folder/definitions"
while read -r _ file sentence; do
  for name in $(echo "$sentence" | grep -o '`[^`]*`' | tr -d '`'); do
    echo "finding $name in $file"
    grep -qF "spec fn $name(" "$file"
  done
done < "$folder/definitions"
