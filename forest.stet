// The shape of a map: which entry is under which, and by what key. It holds no values.
//
// The live entries are the tree under `root`. A removal cuts a branch off, and that becomes a tree
// of its own, which no lookup from the root can reach.
//
// Its methods are `internal`, since a `proved require` on a `pub` one would be proved again in
// every importer's release, with all the claims that it rests on.
import ./ids { EntryId, root }

// Where an entry is. No two entries have the same place.
pub data Place<K> { parent: EntryId, key: K }

type Node<K: Key + Copy + Owned> {
  place: Place<K>?,  // This is none at the top of a tree.
  top: EntryId,      // Keeping this here lets a lookup tell in one step whether a node is live.
  depth: Size,       // This is how the proofs know that there are no cycles.
  children: Map<K, EntryId> = Map(),
}

pub type Forest<K: Key + Copy + Owned> {
  nodes: Map<EntryId, Node<K>>,
  pub readonly next_number: Int,
}
  claim @nodes.get(root) is some(node) and node.place is none
  claim every id, _ in @nodes { 0 <= id.number < @next_number }
  // A node is listed by its parent, and is one level deeper, so there are no cycles.
  claim every id, node in @nodes {
    if node.place is some(place) {
      @nodes.get(place.parent) is some(parent)
        and parent.children.get(place.key) == id
        and node.top == parent.top
        and node.depth == parent.depth + 1
    } else {
      node.top == id and node.depth == 0
    }
  }
  claim every _, node in @nodes { @nodes.get(node.top) is some(top) and top.place is none }
  // A node lists only its own children.
  claim every id, node in @nodes {
    every key, child_id in node.children {
      @nodes.get(child_id) is some(child) and child.place == Place { parent: id, key }
    }
  }
  claim every pub method {
    every id: EntryId {
      if (old self).has_issued(id) { @has_issued(id) }
    }
  }

internal fn Forest.new(next_number: Int = 1) -> Forest<K> {
  proved require next_number >= 1

  var nodes = Map<EntryId, Node<K>>()
  nodes[root] = Node { place: none, top: root, depth: 0 }
  Forest { nodes, next_number }
}

// Whether a node is in any tree, be that the live one or another.
internal fn Forest.holds(self, id: EntryId) -> Bool { @nodes.has(id) }

// Returns the top of the tree that a node is in.
internal fn Forest.top_of(self, id: EntryId) -> EntryId? { (try @nodes.get(id)).top }

internal fn Forest.place_of(self, id: EntryId) -> read Place<K>? { try (try @nodes.get(id)).place }

internal fn Forest.child(self, parent: EntryId, key: K) -> EntryId? {
  (try @nodes.get(parent)).children.get(key)
}

internal fn Forest.children(self, parent: EntryId) -> List<EntryId> {
  require @holds(parent)
  claim every id: EntryId {
    result.has(id) == (@place_of(id) is some(place) and place.parent == parent)
  }

  claim has_no_repeats(result)

  @nodes[parent].children.values()
}

internal fn Forest.child_count(self, parent: EntryId) -> Size {
  require @holds(parent)

  @nodes[parent].children.size
}

// Returns the keys that lead down to a node.
internal fn Forest.path_of(self, id: EntryId) -> List<K> {
  require @holds(id)
  claim result == @keys_down_to(id)

  var keys = List<K>(), at = id
  for climbed in 0..@nodes[id].depth {
    invariant @holds(at) and @nodes[at].depth == @nodes[id].depth - climbed
    invariant @keys_down_to(id) == @keys_down_to(at) + keys.reversed()

    place = @nodes[at].place else never
    keys.push(place.key)
    at = place.parent
  }

  keys.reverse()
  keys
}

// Gives out the next id, and adds a node with it under a parent.
internal fn Forest.add_with_new_id(edit self, take place: Place<K>) -> EntryId {
  require @holds(place.parent)
  proved require @child(place.parent, place.key) is none
  claim not (old self).has_issued(result) and @has_issued(result)

  id = EntryId { number: @next_number }
  @next_number += 1
  @add_with_id(id, place)
  id
}

// Adds a node under a parent, with an id that has been given out already.
internal fn Forest.add_with_id(edit self, id: EntryId, take place: Place<K>) {
  require @holds(place.parent)
  proved require 0 < id.number < @next_number and not @holds(id)
  proved require @child(place.parent, place.key) is none

  edit parent = @nodes[place.parent]
  parent.children[place.key] = id
  node = Node { place, top: parent.top, depth: deeper(parent.depth, 1) }
  @nodes[id] = node
}

// Adds a node as the top of a new tree, with an id that has been given out already.
internal fn Forest.add_top_with_id(edit self, id: EntryId) {
  proved require 0 < id.number < @next_number and not @holds(id)

  @nodes[id] = Node { place: none, top: id, depth: 0 }
}

// Returns a node and everything under it, with each parent before its children. It's a loop so that
// no depth of nesting can overflow the stack.
internal fn Forest.branch(self, start: EntryId) -> List<EntryId> {
  require @holds(start)
  claim every id: EntryId { result.has(id) == @is_within(id, start) }
  claim has_no_repeats(result) and @lists_parents_first(result, start)

  var found: List<EntryId> = [start]
  for done in 0..@nodes.size {
    invariant done <= found.size and has_no_repeats(found) and @lists_parents_first(found, start)
    invariant every id in found { @holds(id) and @nodes[id].depth >= @nodes[start].depth }
    invariant every id: EntryId {
      found.has(id)
        == (id == start or (@place_of(id) is some(place) and found[..done].has(place.parent)))
    }

    if done == found.size { break }
    found.append(@children(found[done]))
  }

  // No node is found twice, so there was a pass for each one.
  proof pigeonhole(found, id => id, @nodes.keys())
  prove every id: EntryId { found.has(id) == @is_within(id, start) } by {
    @closed_set_is_branch(found, start, id)
  }

  found
}

// Returns a tree's nodes other than its top, with each parent before its children.
internal fn Forest.under(self, top: EntryId) -> List<EntryId> {
  proved require @top_of(top) == top
  claim every id: EntryId { result.has(id) == (@top_of(id) == top and id != top) }
  claim has_no_repeats(result) and @tree_size(top) == result.size + 1
  claim every at, id in result {
    @place_of(id) is some(place) and (place.parent == top or result[..at].has(place.parent))
  }

  var branch = @branch(top)
  prove every id: EntryId { branch.has(id) == (@top_of(id) == top) } by { @tree_is_branch(id, top) }
  proof @tree_size_is_count(top, branch)
  prove branch[0] == top
  branch.remove(0)
  branch
}

// Cuts a branch off, to make a tree of its own, and returns its nodes.
internal fn Forest.detach(edit self, start: EntryId) -> List<EntryId> {
  require @place_of(start) is not none
  claim every id: EntryId { result.has(id) == (old self).is_within(id, start) }
  claim has_no_repeats(result)
  claim every id: EntryId {
    @top_of(id) == if (old self).is_within(id, start) { some(start) } else { (old self).top_of(id) }
  }

  claim every id in result { (old self).top_of(id) == (old self).top_of(start) }
  claim @place_of(start) is none
  claim every id: EntryId { id == start or @place_of(id) == (old self).place_of(id) }

  branch = @branch(start)
  depth = @nodes[start].depth
  prove every id in branch {
    @holds(id) and @nodes[id].depth >= depth and @nodes[id].top == @nodes[start].top
  }

  place = @nodes[start].place.take() else panic("it was required to have a place")
  @nodes[place.parent].children.swap_remove(place.key)
  relabel(edit @nodes, branch, start, -depth)
  branch
}

// Hangs a whole tree under a node of another tree.
internal fn Forest.attach(edit self, top: EntryId, take place: Place<K>) {
  require @holds(top) and @holds(place.parent)
  proved require top != root and @top_of(top) == top and @top_of(place.parent) != top
  proved require @child(place.parent, place.key) is none
  claim every id: EntryId {
    @top_of(id)
      == if (old self).top_of(id) == top {
        (old self).top_of(old place.parent)
      } else {
        (old self).top_of(id)
      }
  }

  claim @place_of(top) == old place
  claim every id: EntryId { id == top or @place_of(id) == (old self).place_of(id) }

  branch = @branch(top)
  prove every id: EntryId { branch.has(id) == (@top_of(id) == top) } by { @tree_is_branch(id, top) }

  edit parent = @nodes[place.parent]
  parent.children[place.key] = top
  new_top = parent.top
  depth = deeper(parent.depth, 1)
  @nodes[top].place = place
  relabel(edit @nodes, branch, new_top, depth)
}

// Deletes a whole tree, and returns its nodes.
internal fn Forest.delete(edit self, top: EntryId) -> List<EntryId> {
  require @holds(top)
  proved require top != root and @top_of(top) == top
  claim every id: EntryId { result.has(id) == ((old self).top_of(id) == top) }
  claim has_no_repeats(result)
  claim every id: EntryId {
    if (old self).top_of(id) == top {
      not @holds(id)
    } else {
      @top_of(id) == (old self).top_of(id) and @place_of(id) == (old self).place_of(id)
    }
  }

  branch = @branch(top)
  prove every id: EntryId { branch.has(id) == (@top_of(id) == top) } by { @tree_is_branch(id, top) }

  for at, id in branch {
    invariant every each: EntryId {
      if branch[..at].has(each) {
        not @nodes.has(each)
      } else {
        identical(@nodes.get(each), (old @nodes).get(each))
      }
    }

    @nodes.swap_remove(id)
  }

  branch
}

// Records that a branch is now in another tree, and is deeper there by some number of levels.
fn relabel<K: Key + Copy + Owned>(
  edit nodes: Map<EntryId, Node<K>>,
  branch: [EntryId],
  top: EntryId,
  levels: Int,
) {
  proved require has_no_repeats(branch) and every id in branch { nodes.has(id) }
  claim every id: EntryId { nodes.has(id) == (old nodes).has(id) }
  claim every id, node in nodes {
    is_relabeled(node, (old nodes)[id], branch.has(id), top, levels)
  }

  for at, id in branch {
    invariant every each: EntryId { nodes.has(each) == (old nodes).has(each) }
    invariant every each, node in nodes {
      is_relabeled(node, (old nodes)[each], branch[..at].has(each), top, levels)
    }

    edit node = nodes[id]
    node.top = top
    node.depth = deeper(node.depth, levels)
  }
}

fn deeper(depth: Size, levels: Int) -> Size {
  Size.of(i128(depth) + levels) else panic("a depth counts nodes that are in memory")
}

// The claims above are written in terms of these definitions, which are never compiled.

// Whether a node is `ancestor` itself, or is somewhere under it.
pub spec fn Forest.is_within(self, id: EntryId, ancestor: EntryId) -> Bool {
  decreases @depth_of(id)

  @holds(id)
    and (id == ancestor or (@place_of(id) is some(place) and @is_within(place.parent, ancestor)))
}

// The keys of a node's ancestors, from the top of its tree down, and then its own.
pub spec fn Forest.keys_down_to(self, id: EntryId) -> [K] {
  decreases @depth_of(id)

  place = @place_of(id) else return []
  @keys_down_to(place.parent) + [place.key]
}

// How many nodes a tree has, with its top.
pub spec fn Forest.tree_size(self, top: EntryId) -> Int {
  opaque

  @tree(top).size
}

pub spec fn Forest.tree(self, top: EntryId) -> [EntryId] {
  claim has_no_repeats(result)
  claim every id: EntryId { result.has(id) == (@top_of(id) == top) }

  @nodes.keys().filter(id => @top_of(id) == top)
}

// Whether the trees have the sizes that they'd have if `count` nodes had gone from one to another.
// With no `from` the nodes are new, and with no `to` they've been deleted.
pub spec fn Forest.sizes_show_move(
  self,
  before: Forest<K>,
  count: Int,
  from: EntryId?,
  to: EntryId?,
) -> Bool {
  every top: EntryId {
    @tree_size(top) + (if from == top { count } else { 0 })
      == before.tree_size(top) + (if to == top { count } else { 0 })
  }
}

// Whether each node in a list, other than `start`, comes after its parent.
spec fn Forest.lists_parents_first(self, ids: [EntryId], start: EntryId) -> Bool {
  every at, id in ids {
    id == start or (@place_of(id) is some(place) and ids[..at].has(place.parent))
  }
}

// Whether an id is among those that have been given out, even if its node has since been deleted.
pub spec fn Forest.has_issued(self, id: EntryId) -> Bool { id.number < @next_number }

spec fn Forest.depth_of(self, id: EntryId) -> Int { @nodes.get(id)?.depth else 0 }

pub spec fn has_no_repeats(ids: [EntryId]) -> Bool {
  every j in 0..ids.size {
    every i in 0..j { ids[i] != ids[j] }
  }
}

// Whether a node is as `relabel` should leave it.
spec fn is_relabeled<K: Key + Copy + Owned>(
  node: Node<K>,
  was: Node<K>,
  is_in_branch: Bool,
  top: EntryId,
  levels: Int,
) -> Bool {
  identical(node.place, was.place)
    and identical(node.children, was.children)
    and if is_in_branch {
      node.top == top and node.depth == was.depth + levels
    } else {
      node.top == was.top and node.depth == was.depth
    }
}

proof fn Forest.closed_set_is_branch(self, found: [EntryId], start: EntryId, id: EntryId) {
  require @holds(start)
  require every each: EntryId {
    found.has(each)
      == (each == start or (@place_of(each) is some(place) and found.has(place.parent)))
  }

  claim found.has(id) == @is_within(id, start)
  decreases @depth_of(id)

  if @place_of(id) is some(place) { @closed_set_is_branch(found, start, place.parent) }
}

pub proof fn Forest.tree_is_branch(self, id: EntryId, top: EntryId) {
  require @top_of(top) == top
  claim @is_within(id, top) == (@top_of(id) == top)
  decreases @depth_of(id)

  if @place_of(id) is some(place) { @tree_is_branch(place.parent, top) }
}

pub proof fn Forest.is_no_higher(self, id: EntryId, ancestor: EntryId) {
  claim if @is_within(id, ancestor) { @depth_of(id) >= @depth_of(ancestor) }
  decreases @depth_of(id)

  if @place_of(id) is some(place) { @is_no_higher(place.parent, ancestor) }
}

pub proof fn Forest.tree_size_is_count(self, top: EntryId, ids: [EntryId]) {
  require has_no_repeats(ids) and every id: EntryId { ids.has(id) == (@top_of(id) == top) }
  claim @tree_size(top) == ids.size

  same_ids_are_permutation(ids, @tree(top))
}

pub proof fn Forest.count_move(
  self,
  before: Forest<K>,
  moved: [EntryId],
  from: EntryId?,
  to: EntryId?,
) {
  require has_no_repeats(moved) and from != to
  require every id in moved { before.top_of(id) == from and @top_of(id) == to }
  require every id: EntryId { moved.has(id) or @top_of(id) == before.top_of(id) }
  claim @sizes_show_move(before, moved.size, from, to)

  prove every top: EntryId {
    @tree_size(top) + (if from == top { moved.size } else { 0 })
      == before.tree_size(top) + (if to == top { moved.size } else { 0 })
  } by {
    if from == top {
      before.tree_size_is_count(top, @tree(top) + moved)
    } else if to == top {
      @tree_size_is_count(top, before.tree(top) + moved)
    } else {
      @tree_size_is_count(top, before.tree(top))
    }
  }
}

// A list of taken keys that's longer than the parent has children must have some key twice.
pub proof fn Forest.too_many_keys_repeat(self, parent: EntryId, keys: [K]) {
  require @holds(parent) and keys.size > @child_count(parent)
  require every key in keys { @child(parent, key) is not none }
  claim not keys.all_distinct(key => key)

  if keys.all_distinct(key => key) { pigeonhole(keys, key => key, @nodes[parent].children.keys()) }
}

pub proof fn same_ids_are_permutation(a: [EntryId], b: [EntryId]) {
  require has_no_repeats(a) and has_no_repeats(b)
  require every id: EntryId { a.has(id) == b.has(id) }
  claim is_permutation(a, b)
}
