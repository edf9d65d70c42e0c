#!/bin/sh
# Follows README.md as a new user would: adds the package to a new program, and releases each example.
set -eu
. test/setup/importer.sh

copy_example() {
  awk -v wanted="$1" '/^```/ { inside = /stet/ && ++seen == wanted; next } inside' \
    "$package/README.md" > src/main.stet
}

copy_example 1
stet release
test "$(out/main)" = "trip (1)/packing"

copy_example 2
cp "$package/test/readme/keep_both.txt" src/main.tests
sed 's|^import trashmap|import me/trashmap|' "$package/tests/helpers.tests" > src/helpers.tests
stet release
test "$(out/main)" = "trip/docs (1)/tax"
rm src/main.tests src/helpers.tests

copy_example 3
stet needs src/main.stet --fix
stet accept
stet release
test "$(out/main)" = "Removed trip. Run this again to get it back."
test "$(out/main)" = "Restored trip."

# A file that's refused is left as it was.
head -c 20 notes.save > damaged
cp damaged notes.save
if out/main 2> complaint; then exit 1; fi
grep -F "it isn't a whole save" complaint
cmp damaged notes.save
