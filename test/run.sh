#!/bin/sh
# Runs the built program, $PROGRAM, in an empty folder.
set -eu

printf 'os: linux, macos\narch: x64, arm64\n[exclude]\nos=macos\n' > matrix
"$PROGRAM" --jobs matrix > out
printf 'os=linux, arch=x64\nos=linux, arch=arm64\n' | diff - out

"$PROGRAM" --help | grep -q usage
