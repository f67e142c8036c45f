#!/bin/sh
# Proves and runs the README's examples in a project of its own. An importer proves much of the
# package again, and more strictly, so a lemma that passes here could still fail there.
#
# It keeps every core busy, so it isn't in test/, where it would run beside the timed graphs.
set -eu

package=$(cd "$(dirname "$0")/.." && pwd)
project=$(mktemp -d)
trap 'rm -rf "$project"' EXIT

cd "$project"
stet new . tool empty --name importer
stet add "$package" local/evidence
rm -f src/*.tests
for example in $(seq "$(grep -c '^```stet' "$package/README.md")"); do
  awk -v wanted="$example" '/^```/ { inside = /stet/ && ++seen == wanted; next } inside' \
    "$package/README.md" > src/main.stet
  stet prove --fresh
  test "$(stet run src/main.stet)" = "$(sed -n 's|.*Console.print.*  // ||p' src/main.stet)"
done
