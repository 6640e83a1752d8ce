#!/bin/sh
# Adds the package to a new project, and proves and runs the README's example there.
#
# A caller gets no copy of proofs/found/, so a proof that only just passes here can fail there.
set -eu
package=$(cd "$(dirname "$0")/.." && pwd)
work=$(mktemp -d)
trap 'rm -rf "$work"' EXIT

stet new "$work/caller" tool empty > /dev/null
cd "$work/caller"
stet add "$package" you/wiring
rm -f src/*.tests
awk '/^```stet/ { inside = 1; next } /^```/ { inside = 0 } inside' "$package/README.md" > src/main.stet
stet prove
stet prove deps
test "$(stet run src/main.stet)" = "$(printf 'true\n300\ntone.out -> speaker.in')"
