#!/bin/sh
# Adds this package to a new project, as README.md says to, and releases its first example there.
#
# An importer's release proves the package's claims again. It has neither our cache nor
# proofs/found/, which `stet add` leaves behind, so a proof that passes here can fail there.
set -eu

package=$PWD
scratch=$(mktemp -d)
trap 'rm -rf "$scratch"' EXIT
export STET_CACHE="$scratch/cache"

stet new "$scratch/player" tool empty
cd "$scratch/player"
rm -f src/main.tests
stet add "$package" power/slowdown
awk '/^```/ { fences += 1; next } fences == 1' "$package/README.md" > src/main.stet

stet release
test "$(out/main | tail -n 1)" = "149480 against 173160"
