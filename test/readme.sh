#!/bin/sh
# Runs each command that README.md shows with a report, and checks that it prints just that report.
set -eu

scratch=$(mktemp -d)
trap 'rm -rf "$scratch"' EXIT
cd "$(dirname "$0")/.."

awk '/^```/ { inside = ($0 == "```console"); next } inside' README.md > "$scratch/shown"
sed -n 's|^\$ tmp/acceptance ||p' "$scratch/shown" > "$scratch/commands"
[ -s "$scratch/commands" ] || { echo "README.md shows no reports"; exit 1; }

while read -r arguments; do
  echo "\$ tmp/acceptance $arguments"

  # The exit code is the verdict, which the report's first line gives too.
  "$PROGRAM" $arguments || true
done < "$scratch/commands" > "$scratch/printed"

diff "$scratch/shown" "$scratch/printed"
