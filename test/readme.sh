#!/bin/sh
# Runs each program in README.md as a new user would, and compares what it prints with the block
# that follows it. It runs in the package's folder.
set -eu

package=$(pwd)
work=$(mktemp -d)
trap 'rm -rf "$work"' EXIT

awk -v work="$work" '
  /^```stet$/ { count += 1; file = work "/" count ".stet"; is_output_next = 1; next }
  /^```text$/ && is_output_next { file = work "/" count ".printed"; is_output_next = 0; next }
  /^```/ { file = ""; next }
  file { print > file }
' README.md

stet new "$work/app" tool empty
cd "$work/app"
stet add "$package" local/fieldpatterns

for program in "$work"/*.stet; do
  cp "$program" src/main.stet
  stet run > "$work/actual"
  diff "${program%.stet}.printed" "$work/actual"
done
