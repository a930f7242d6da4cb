#!/bin/sh
# Adds the package to a new program, and releases and runs the README's example there.
#
# An importer proves this package's guards again, and doesn't get proofs/found/. So a proof that
# only just passes here could stop their release. Run this after changing a proof.
set -eu

package=$(cd "$(dirname "$0")/.." && pwd)
program=$(mktemp -d)
trap 'rm -rf "$program"' EXIT
cd "$program"

stet new . tool empty
stet add "$package" local/shortnames
rm -f src/*.tests
awk '/^```/ { is_code = ($0 == "```stet"); next } is_code' "$package/README.md" > src/main.stet
stet release
test "$(out/main | tr '\n' ' ')" = "b a round customer "
echo "import: passed."
