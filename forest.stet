// The shape of a map: which entry is under which, and by what key. It holds no values.
import ./ids { EntryId, root }

// Where an entry is. No two entries have the same place.
pub data Place<K> { parent: EntryId, key: K }

type Node<K: Key + Copy + Owned> {
  place: Place<K>?,
  depth: Size,
  children: Map<K, EntryId> = Map(),
}

pub type Forest<K: Key + Copy + Owned> { nodes: Map<EntryId, Node<K>>, next_number: Int }
  claim @nodes.get(root) is some(node) and node.place is none
  claim every id, _ in @nodes { id.number < @next_number }
  // A node is listed by its parent, and is one level deeper, so there are no cycles.
  claim every id, node in @nodes {
    if node.place is some(place) {
      @nodes.get(place.parent) is some(parent)
        and parent.children.get(place.key) == id
        and node.depth == parent.depth + 1
    } else {
      node.depth == 0
    }
  }
  // A node lists only its own children.
  claim every id, node in @nodes {
    every key, child_id in node.children {
      @nodes.get(child_id) is some(child) and child.place == Place { parent: id, key }
    }
  }

pub fn Forest.new() -> Forest<K> {
  var nodes = Map<EntryId, Node<K>>()
  nodes[root] = Node { place: none, depth: 0 }
  Forest { nodes, next_number: 1 }
}

pub fn Forest.has(self, id: EntryId) -> Bool { @nodes.has(id) }

pub fn Forest.place_of(self, id: EntryId) -> read Place<K>? { try (try @nodes.get(id)).place }

pub fn Forest.child(self, parent: EntryId, key: read K) -> EntryId? {
  (try @nodes.get(parent)).children.get(key)
}

pub fn Forest.children(self, parent: EntryId) -> List<EntryId> {
  require @has(parent)

  @nodes[parent].children.values()
}

// Returns the keys that lead down to a node.
pub fn Forest.path_of(self, id: EntryId) -> List<K> {
  require @has(id)

  var keys = List<K>(), at = id
  while @nodes[at].place is some(place) {
    invariant @has(at)
    decreases @nodes[at].depth

    keys.push(place.key)
    at = place.parent
  }

  keys.reverse()
  keys
}

pub fn Forest.add(edit self, take place: Place<K>) -> EntryId {
  require @has(place.parent)
  proved require @child(place.parent, place.key) is none

  id = EntryId { number: @next_number }
  @next_number += 1
  edit parent = @nodes[place.parent]
  parent.children[place.key] = id
  depth = parent.depth + 1
  @nodes[id] = Node { place, depth }
  id
}
