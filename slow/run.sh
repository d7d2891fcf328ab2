#!/bin/sh
# Runs scripts that are too slow for the gate: all of slow/, or just those named, as in
# `slow/run.sh overdue_lists`. Each gets an empty folder, and the port PORT (8181).
set -eu
cd "$(dirname "$0")/.."
[ $# -gt 0 ] || set -- slow/*.stet

stet build
export PROGRAM="$PWD/tmp/main" PORT="${PORT:-8181}"
export URL="http://127.0.0.1:$PORT"
scratch=$(mktemp -d)
trap 'rm -rf "$scratch"' EXIT

for script in "$@"; do
  name=$(basename "$script" .stet)
  stet build "slow/$name.stet" --dev -o "$scratch/script"
  (cd "$(mktemp -d "$scratch/XXXXXX")" && ../script)
  echo "$name passed"
done
