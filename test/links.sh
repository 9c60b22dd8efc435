#!/bin/sh
# Opens a matrix through links in /tmp that lead out of it. Only the built program has its limits.
set -eu
unset VISUAL TMPDIR

[ -w /var/tmp ] || { echo 'it needs a folder outside /tmp' > "$SKIP_FILE"; exit 0; }
work=$(mktemp -d /tmp/links.XXXXXXXX)
outside=$(mktemp -d /var/tmp/links.XXXXXXXX)
trap 'rm -rf "$work" "$outside"' EXIT

printf 'os: linux, macos\n[exclude]\n' > original
{ cat original; echo os=macos; } > edited

# In every mode, the path opens the matrix that's outside, and a save goes there.
expect_open() {
  cp original "$outside/m"
  echo accept | EDITOR='echo os=macos >>' "$PROGRAM" "$1" > out 2> err || { cat err; exit 1; }
  diff edited "$outside/m"
  [ "$("$PROGRAM" "$1" --jobs)" = os=linux ]
  "$PROGRAM" "$1" --check > out
}

ln -s "$outside/m" "$work/m"
expect_open "$work/m"
[ -L "$work/m" ]
