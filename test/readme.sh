#!/bin/sh
# Runs the first example in README.md, and compares what it prints with what README.md shows.
set -eu
if ! command -v curl >/dev/null || ! command -v jq >/dev/null; then
  echo "the example needs curl and jq" >"$SKIP_FILE"
  exit 0
fi

readme="$(dirname "$0")/../README.md"
block() { sed -n "/^\`\`\`$1\$/,/^\`\`\`\$/p" "$readme" | sed '1d;$d'; }

mkdir tmp
ln -s "$PROGRAM" tmp/main
block sh >example.sh
block json >expected
test -s expected
TMPDIR=$PWD sh -c '. ./example.sh; wait' >printed
diff expected printed
