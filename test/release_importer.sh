#!/bin/sh
# Releases a program that calls every method of the package, with its own types and functions, and
# under both of the `must` lines that the package keeps. An importer's release checks our code again,
# with less help from our claims, so it can refuse what `stet prove` passes here.
set -eu
. test/setup/importer.sh

cat > src/main.stet <<'END'
must only panic explicitly
must terminate

import bytes { Bytes }
import me/trashmap { TrashMap, one_each, root }

data Name is Bytes { text: Text, version: Int = 0 }
unique type Blob { bytes: Size }  // The package can't copy or save these.

fn blob_size(blob: Blob) -> Size { blob.bytes }
fn versioned(name: Name, version: Int) -> Name { Name { ..name, version } }

fn check(is_right: Bool) {
  if not is_right { panic("the package gave a wrong answer") }
}

fn main() {
  now = Clock.now()
  name = Name { text: "a" }
  var blobs = TrashMap<Name, Blob>.new(blob_size)
  outer = blobs.insert(root, name, Blob { bytes: 1 })
  inner = blobs.insert(outer, name, Blob { bytes: 2 })
  check(blobs.has(inner) and blobs.get(inner)?.bytes == 2 and blobs.find(outer, name) == inner)
  check(blobs.find_path([name, name]) == inner and blobs.path_of(inner) == [name, name])
  check(blobs.place_of(inner)?.parent == outer and blobs.children(outer) == [inner])
  check(blobs.obstacle(root, name) == :key_taken(outer))

  first = blobs.remove(inner, now) else panic("inner is live")
  second = blobs.remove(outer, now) else panic("outer is live")
  check(blobs.parcels().size == 2 and blobs.trash_weight() == 3 and blobs.parcel_of(inner) == first)
  check(blobs.parcel(first)?.top == inner and blobs.contents(first)?.size == 1)

  newcomer = blobs.insert(root, name, Blob { bytes: 4 })
  blobs.restore(second, if_key_taken: :rename_by(versioned))
  blobs.restore_to(first, newcomer, name)
  check(blobs.find(root, versioned(name, 1)) == outer and blobs.size == 3)

  nested = blobs.remove(inner, now) else panic("inner is back")
  blobs.remove(newcomer, now)
  check(blobs.restore_with_parents(nested) == [newcomer, inner])

  check(blobs.purge(blobs.remove(inner, now) else panic("inner is back")) is not none)
  blobs.remove(outer, now - 2h)
  blobs.remove(newcomer, now)
  check(blobs.purge_older_than(1h, now).size == 1)
  check(blobs.purge_to_weight(0).size == 1)

  var names = TrashMap<Name, Name>.new()
  names.remove(names.insert(root, name, name), now)
  check(TrashMap<Name, Name>.load(names.save(), one_each).parcels() == names.parcels())
}
END

# A release only checks the methods that the program calls, so a new one has to be called above.
for method in $(sed -n 's/^pub fn TrashMap\.\([a-z_0-9]*\).*/\1/p' "$package"/*.stet); do
  grep -qF ".$method(" src/main.stet || { echo "The program never calls $method."; exit 1; }
done

stet accept
stet release > release.txt || { cat release.txt; exit 1; }
out/main

# The program has no claims, so its release shouldn't have to wait for proofs of ours.
if grep -E '^Proved +[0-9]+ claim' release.txt; then exit 1; fi
