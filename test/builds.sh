#!/bin/sh
# Tries deeply nested tables as JavaScript and as Wasm.
set -e
if ! command -v node > /dev/null; then
  echo "node isn't installed" > "$SKIP_FILE"
  exit 0
fi

for language in js wasm; do
  stet test "--$language" tests/depth.tests
done
