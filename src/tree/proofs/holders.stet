// The walk ends at the mount with the earliest turn, among the open ones on the path or above it.

part of hierarchy

spec fn opens(mounts: [Mount], is_open: [Bool], at: Int) -> Bool {
  may_take(mounts, [], at) and if mounts[at].parent is some(parent) { is_open.get(parent) == true }
}

spec fn are_open(mounts: [Mount], is_open: [Bool]) -> Bool {
  is_open.size == mounts.size
    and every at in 0..mounts.size { is_open[at] == opens(mounts, is_open, at) }
}

spec fn is_over(mounts: [Mount], is_open: [Bool], gone: [Int], path: [[u8]], at: Int) -> Bool {
  0 <= at < mounts.size
    and is_open.get(at) == true
    and not gone.has(at)
    and mounts[at].point.names.is_prefix_of(path)
}

spec fn first_over(
  mounts: [Mount],
  is_open: [Bool],
  order: [Int],
  gone: [Int],
  path: [[u8]],
) -> Int? {
  order[try order.find_where(at => is_over(mounts, is_open, gone, path, at))]
}

spec fn Hierarchy.is_over(self, gone: [Int], path: [[u8]], at: Int) -> Bool {
  is_over(@mounts, @is_open, gone, path, at)
}

spec fn Hierarchy.earliest(self, gone: [Int], path: [[u8]]) -> Int? {
  claim if result is some(at) { @is_over(gone, path, at) }
  claim every other in 0..@mounts.size {
    if @is_over(gone, path, other) {
      result is some(at) and @turns.turn_of[at] <= @turns.turn_of[other]
    }
  }

  first_over(@mounts, @is_open, @turns.order, gone, path)
}

// This is true of the steps before any turn. Their going makes no new top, and no only one.
spec fn Hierarchy.may_be_gone(self, gone: [Int]) -> Bool {
  every at in 0..@mounts.size {
    (if gone.has(at) {
      @mounts[at].point.depth > 0 and @turns.turn_of[at] < @mounts.size - 1
    }) and if @mounts[at].parent is some(parent) and gone.has(parent) { gone.has(at) }
  }
}

proof fn only_top_is_unchanged(tree: Hierarchy, gone: [Int]) {
  require tree.may_be_gone(gone)
  claim every at in 0..tree.mounts.size {
    may_take(tree.mounts, gone, at) == may_take(tree.mounts, [], at)
  }

  if tree.turns.order.last() is some(last) {
    prove tree.mounts[last].parent is none and not gone.has(last)
  }
}

proof fn walk_ends_at_earliest(tree: Hierarchy, gone: [Int], path: [[u8]]) {
  require tree.may_be_gone(gone)
  claim holder_of(tree.mounts, gone, path) == tree.earliest(gone, path)

  found = tree.earliest(gone, path)

  // The walk goes no further, since a child that it could take would have an earlier turn.
  prove next_taken(tree.mounts, gone, path, found) is none by { only_top_is_unchanged(tree, gone) }

  if found is some(holder) { walk_passes(tree, gone, path, holder, holder) }
}

// `at` is the holder or one of its ancestors, so the turns between theirs are its descendants'.
spec fn Hierarchy.is_above(self, at: Int, holder: Int) -> Bool {
  turn_of = @turns.turn_of
  turn_of[holder] <= turn_of[at] and every other in 0..@mounts.size {
    if turn_of[holder] <= turn_of[other] < turn_of[at] {
      parents_turn(@mounts, turn_of, other) <= turn_of[at]
    }
  }
}

// If the walk from `at` ends at the holder, so does the walk from its parent, and so on up.
proof fn walk_passes(tree: Hierarchy, gone: [Int], path: [[u8]], holder: Int, at: Int) {
  require tree.may_be_gone(gone), tree.earliest(gone, path) == holder
  require tree.is_over(gone, path, at), tree.is_above(at, holder)
  require every steps in tree.turns.turn_of[at]..=tree.mounts.size {
    walk_from(tree.mounts, gone, path, at, steps) == holder
  }

  decreases tree.mounts.size - tree.turns.turn_of[at]
  claim holder_of(tree.mounts, gone, path) == holder

  is_best_choice(tree, gone, path, holder, at)
  if tree.mounts[at].parent is some(parent) { walk_passes(tree, gone, path, holder, parent) }
}

// A sibling that the walk preferred would have had its turn before the holder.
proof fn is_best_choice(tree: Hierarchy, gone: [Int], path: [[u8]], holder: Int, at: Int) {
  require tree.may_be_gone(gone), tree.earliest(gone, path) == holder
  require tree.is_over(gone, path, at), tree.is_above(at, holder)

  spec parent = tree.mounts[at].parent

  claim walk.is_best(tree.mounts, gone, path, parent, at)

  only_top_is_unchanged(tree, gone)
}

proof fn keys_find_earliest(tree: Hierarchy, path: Path) {
  claim if tree.points.first(path.key) is some(found) {
    0 <= found < tree.open_in_turn.size
      and tree.earliest([], path.names) == tree.open_in_turn[found]
  } else {
    tree.earliest([], path.names) is none
  }

  prove every at in 0..tree.mounts.size {
    tree.mounts[at].point.key.is_prefix_of(path.key)
      == tree.mounts[at].point.names.is_prefix_of(path.names)
  } by {
    keys_begin_alike(tree.mounts[at].point, path)
  }

  prove tree.points.first(path.key)
    == tree.open_in_turn.find_where(at => tree.mounts[at].point.names.is_prefix_of(path.names))

  finds_among_open(tree.mounts, tree.is_open, tree.turns.order, path)
}

proof fn finds_among_open(mounts: [Mount], is_open: [Bool], order: [Int], path: Path) {
  require is_open.size == mounts.size, every at in order { 0 <= at < mounts.size }

  spec open = order.filter(at => is_open[at])
  spec first = first_over(mounts, is_open, order, [], path.names)

  claim if open.find_where(at => mounts[at].point.names.is_prefix_of(path.names)) is some(found) {
    first == open[found]
  } else {
    first is none
  }

  if order.size > 0 {
    finds_among_open(mounts, is_open, order[..order.size - 1], path)
  }
}
