// The duels in the order that the lobby lists them: those with a free seat first, and then by host.
// Anyone may ask for the list or change it as often as they like, so neither goes through them all.
import ./notice { Listed }

const max_listed = 50

// Every change to the hall copies this, so copies share both parts.
pub type Directory {
  root: Tree = none,
  pub readonly listed: Frozen<List<Listed>> = Frozen.of([]),  // the tree's first duels
}

// A treap. It's in order from left to right, and no node outranks its parent. The ranks are random,
// which keeps it shallow whatever names people choose.
type Tree = Frozen<Node>?
data Node { duel: Listed, rank: Int, left: Tree = none, right: Tree = none }

pub fn Directory.new() -> Directory { Directory {} }

pub fn Directory.add(edit self, duel: Listed) {
  (before, after) = split(@root, duel)
  node = Frozen.of(Node { duel, rank: Random.below(1 << 32) })
  @set_root(merge(merge(before, node), after))
}

pub fn Directory.remove(edit self, duel: Listed) {
  (before, after) = split(@root, duel)
  @set_root(merge(before, after))
}

fn Directory.set_root(edit self, root: Tree) {
  var duels = List<Listed>()
  collect(root, edit duels)
  @root = root
  @listed = Frozen.of(duels)
}

fn comes_before(a: Listed, b: Listed) -> Bool {
  (a.guest is not none, a.host[..]) < (b.guest is not none, b.host[..])
}

// Returns the duels that come before this one, and those that come after it.
fn split(tree: Tree, duel: Listed) -> (Tree, Tree) {
  node = tree else return (none, none)
  if comes_before(node.duel, duel) {
    (before, after) = split(node.right, duel)
    (Frozen.of(Node { ..node.value, right: before }), after)
  } else if comes_before(duel, node.duel) {
    (before, after) = split(node.left, duel)
    (before, Frozen.of(Node { ..node.value, left: after }))
  } else {
    (node.left, node.right)
  }
}

// Every duel of `before` has to come before every duel of `after`.
fn merge(before: Tree, after: Tree) -> Tree {
  a = before else return after
  b = after else return before
  if a.rank > b.rank {
    Frozen.of(Node { ..a.value, right: merge(a.right, after) })
  } else {
    Frozen.of(Node { ..b.value, left: merge(before, b.left) })
  }
}

// Adds the tree's duels in order, until the list is full.
fn collect(tree: Tree, edit duels: List<Listed>) {
  node = tree else return
  collect(node.left, edit duels)
  if duels.size >= max_listed { return }
  duels.push(node.duel)
  collect(node.right, edit duels)
}
