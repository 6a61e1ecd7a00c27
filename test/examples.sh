#!/bin/sh
# Runs README.md's examples from a project of its own, and the demo, and checks all that they print.
set -eu

package=$PWD
work=$(mktemp -d)
trap 'rm -rf "$work"' EXIT

# Prints what's inside the README's nth fenced block.
readme_block() {
  awk -v n="$1" '/^```/ { fences++; next } fences == 2 * n - 1' "$package/README.md"
}

# Runs a command, and compares its exit code with the first argument and what it prints with stdin.
expect() {
  wanted=$1
  shift
  code=0
  "$@" < /dev/null > "$work/printed" 2>&1 || code=$?
  diff -u - "$work/printed"
  [ "$code" = "$wanted" ] || { echo "$* exited with $code, and not $wanted"; exit 1; }
}

stet build demo/main.stet --dev -o "$work/demo"

expect 0 "$work/demo" << 'END'
A ticket came in at 2027-12-23T15:30.
The desk alone: due 2027-12-29T12:30
  2027-12-23T15:30 to 2027-12-23T17:00 (90 min)
  2027-12-24T09:00 to 2027-12-24T12:00 (180 min)
  2027-12-29T09:00 to 2027-12-29T12:30 (210 min)
With an engineer: due 2027-12-30T11:30
  2027-12-23T15:30 to 2027-12-23T17:00 (90 min)
  2027-12-24T11:00 to 2027-12-24T12:00 (60 min)
  2027-12-29T11:00 to 2027-12-29T13:00 (120 min)
  2027-12-29T14:00 to 2027-12-29T17:00 (180 min)
  2027-12-30T11:00 to 2027-12-30T11:30 (30 min)
On a Sunday only: no deadline, as the calendar will never be open for that much more time
END

expect 0 "$work/demo" 9999-12-31T09:00 << 'END'
A ticket came in at 9999-12-31T09:00.
The desk alone: due 9999-12-31T17:00
  9999-12-31T09:00 to 9999-12-31T17:00 (480 min)
With an engineer: no deadline, as that much working time reaches outside the years 0 to 9999
On a Sunday only: no deadline, as the calendar will never be open for that much more time
END

expect 2 "$work/demo" tomorrow << 'END'
give a local date and time, such as 2027-12-23T15:30
END

mkdir -p "$work/user/src"
cp package.stet "$work/user"
cd "$work/user"
readme_block 1 > src/main.stet
stet add "$package" local/worktime

# Each example's block is followed by one with what it prints.
examples=$(grep -c '^```stet' "$package/README.md")
for n in $(seq "$examples"); do
  readme_block $((2 * n - 1)) > src/main.stet
  stet build src/main.stet --dev -o "$work/example"
  readme_block $((2 * n)) | expect 0 "$work/example"
done
