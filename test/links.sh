#!/bin/sh
# Opens a matrix through links in /tmp that lead out of it. Only the built program has its limits.
set -eu
unset VISUAL TMPDIR

[ -w /var/tmp ] || { echo 'it needs a folder outside /tmp' > "$SKIP_FILE"; exit 0; }
work=$(mktemp -d /tmp/links.XXXXXXXX)
outside=$(mktemp -d /var/tmp/links.XXXXXXXX)
trap 'rm -rf "$work" "$work.m" "$outside"' EXIT

printf 'os: linux, macos\n[exclude]\n' > original
{ cat original; echo os=macos; } > edited

# In every mode, the path opens the matrix that's outside, and a save goes there.
expect_open() {
  cp original "$outside/m"
  echo accept | EDITOR='echo os=macos >>' "$PROGRAM" "$1" > out 2> err || { cat err; exit 1; }
  diff edited "$outside/m"
  [ "$("$PROGRAM" "$1" --jobs)" = os=linux ]
  "$PROGRAM" "$1" --check > out
}

ln -s "$outside/m" "$work/m"
expect_open "$work/m"
[ -L "$work/m" ]

# So does every other way of getting there by links.
ln -s "$outside/m" "$work.m"
ln -s m "$work/twice"
ln -s "../..$outside/m" "$work/relative"
ln -s "$outside" "$work/folder"
ln -s "$work/m" "$outside/back"
for path in "$work.m" "$work/twice" "$work/relative" "$work/folder/m" "$work/folder/back"; do
  expect_open "$path"
  (mkdir -p "$work/temp" && export TMPDIR="$work/temp" && expect_open "$path")
done

# A link that I didn't name leads nowhere, even if it takes the place of the program's own draft.
code=0
echo accept | EDITOR="ln -sf $outside/m" "$PROGRAM" original > out 2> err || code=$?
[ "$code" = 2 ]
[ ! -s out ]
rm -f "$(sed -n 's/^exclusions: "\(.*\)": access is denied$/\1/p' err)"

# README.md's limit: a link can't lead out of $TMPDIR, and realpath is the way round that.
export TMPDIR="$work"
code=0
"$PROGRAM" "$work/m" --jobs > out 2> err || code=$?
[ "$code" = 2 ]
grep -q 'access is denied$' err
expect_open "$(realpath "$work/m")"
