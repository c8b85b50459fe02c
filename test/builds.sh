#!/bin/sh
# Tries deeply nested tables as JavaScript and as Wasm.
set -e
if ! command -v node > /dev/null; then
  echo "node isn't installed" > "$SKIP_FILE"
  exit 0
fi

work=$(mktemp -d)
trap 'rm -rf "$work"' EXIT
stet build hosts/answers.stet -o "$work/native"
"$work/native" > "$work/expected"

for language in js wasm; do
  stet test "--$language" tests/depth.tests

  # Optimizing changes how much stack each call takes, and not always for the better.
  for kind in "" --dev; do
    stet build hosts/answers.stet --lib "$language" $kind -o "$work/$language$kind"
    node -e 'import(process.argv[1]).then(built => console.log(built.answers()))' \
      "$work/$language$kind/index.js" > "$work/found"
    diff "$work/expected" "$work/found"
  done
done
