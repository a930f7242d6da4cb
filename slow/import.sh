#!/bin/sh
# Adds the package to a new program, and releases and runs the README's examples there.
#
# An importer proves this package's guards again, and doesn't get proofs/found/. So a proof that
# only just passes here could stop their release. Run this after changing a proof.
set -eu

package=$(cd "$(dirname "$0")/.." && pwd)
program=$(mktemp -d)
trap 'rm -rf "$program"' EXIT
cd "$program"

stet new . tool empty
stet add "$package" local/shortnames
rm -f src/*.tests

# Takes the number of an example, and what it should print.
check_example() {
  awk -v wanted="$1" '/^```/ { is_code = ($0 == "```stet" && ++seen == wanted); next } is_code' \
    "$package/README.md" > src/main.stet
  stet release
  test "$(out/main | tr '\n' ' ')" = "$2"
}

check_example 1 "b a round customer "
check_example 2 "a b c price: a to b "
check_example 3 '{"scopes":[{"originals":{"a":"tax_rate"}}]} tax_rate invoice '
echo "import: passed."
