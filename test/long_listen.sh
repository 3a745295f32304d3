#!/bin/sh
# Times a listener in an optimized build, which is some 40 times as fast as a script's own.
set -e
folder=$(mktemp -d)
trap 'rm -rf "$folder"' EXIT
stet build test/long_listen/main.stet -o "$folder/listen"
"$folder/listen"
