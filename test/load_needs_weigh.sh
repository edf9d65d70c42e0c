#!/bin/sh
# A program whose load doesn't say how to weigh mustn't build, though the same one does if it says.
set -eu
. test/setup/importer.sh

build_with() {
  cat > src/main.stet <<END
import me/trashmap { TrashMap }

fn byte_count(note: Text) -> Size { note.size }

fn main() {
  saved = TrashMap<Text, Text>.new(byte_count).save()
  _ = TrashMap<Text, Text>.load($1)
}
END
  stet build src/main.stet --dev -o built
}

build_with 'saved, byte_count'
if build_with 'saved' > complaint 2>&1; then
  echo "A load that doesn't say how to weigh was built."
  exit 1
fi

grep -F 'error: arg-count: `load`' complaint
