#!/bin/sh
# Adds this package to a new project, as README.md says to, and releases a program there. That's the
# file that's named, or else README.md's first example.
#
# An importer's release proves the package's claims again. It has neither our cache nor
# proofs/found/, which `stet add` leaves behind, so a proof that passes here can fail there.
set -eu

package=$PWD
scratch=$(mktemp -d)
trap 'rm -rf "$scratch"' EXIT
export STET_CACHE="$scratch/cache"

stet new "$scratch/player" tool empty
rm -f "$scratch/player/src/main.tests"
if [ $# -eq 0 ]; then
  awk '/^```/ { fences += 1; next } fences == 1' README.md
else
  sed 's#^import slowdown#import power/slowdown#' "$1"
fi > "$scratch/player/src/main.stet"

cd "$scratch/player"
stet add "$package" power/slowdown
stet release
[ $# -gt 0 ] || [ "$(out/main | tail -n 1)" = "149480 against 173160" ]
