// The walk ends at the mount with the earliest turn, among the open ones on the path or above it.

part of layout

pub spec fn are_nested(mounts: [Mount]) -> Bool {
  every mount in mounts {
    if mount.parent is some(parent) {
      mounts.get(parent) is some(above) and above.point.names.is_prefix_of(mount.point.names)
    }
  }
}

spec fn opens(mounts: [Mount], is_open: [Bool], at: Int) -> Bool {
  may_take(mounts, [], at) and if mounts[at].parent is some(parent) { is_open.get(parent) == true }
}

spec fn are_open(mounts: [Mount], is_open: [Bool]) -> Bool {
  is_open.size == mounts.size
    and every at in 0..mounts.size { is_open[at] == opens(mounts, is_open, at) }
}

spec fn is_over(mounts: [Mount], is_open: [Bool], gone: [Int], path: [[u8]], at: Int) -> Bool {
  0 <= at < mounts.size
    and is_open.get(at) == true
    and not gone.has(at)
    and mounts[at].point.names.is_prefix_of(path)
}

spec fn first_over(
  mounts: [Mount],
  is_open: [Bool],
  order: [Int],
  gone: [Int],
  path: [[u8]],
) -> Int? {
  order[try order.find_where(at => is_over(mounts, is_open, gone, path, at))]
}

spec fn Layout.is_over(self, gone: [Int], path: [[u8]], at: Int) -> Bool {
  is_over(@mounts, @is_open, gone, path, at)
}

spec fn Layout.earliest(self, gone: [Int], path: [[u8]]) -> Int? {
  claim if result is some(at) { @is_over(gone, path, at) }
  claim every other in 0..@mounts.size {
    if @is_over(gone, path, other) {
      result is some(at) and @turns.turn_of[at] <= @turns.turn_of[other]
    }
  }

  first_over(@mounts, @is_open, @turns.order, gone, path)
}

// This is true of the steps before any turn. Their going makes no new top, and no only one.
spec fn Layout.may_be_gone(self, gone: [Int]) -> Bool {
  every at in 0..@mounts.size {
    (if gone.has(at) {
      @mounts[at].point.depth > 0 and @turns.turn_of[at] < @mounts.size - 1
    }) and if @mounts[at].parent is some(parent) and gone.has(parent) { gone.has(at) }
  }
}

proof fn only_top_is_unchanged(layout: Layout, gone: [Int]) {
  require layout.may_be_gone(gone)
  claim every at in 0..layout.mounts.size {
    may_take(layout.mounts, gone, at) == may_take(layout.mounts, [], at)
  }

  if layout.turns.order.last() is some(last) {
    prove layout.mounts[last].parent is none and not gone.has(last)
  }
}

proof fn walk_ends_at_earliest(layout: Layout, gone: [Int], path: [[u8]]) {
  require layout.may_be_gone(gone)
  claim holder_of(layout.mounts, gone, path) == layout.earliest(gone, path)

  found = layout.earliest(gone, path)

  // The walk goes no further, since a child that it could take would have an earlier turn.
  prove next_taken(layout.mounts, gone, path, found) is none by {
    only_top_is_unchanged(layout, gone)
  }

  if found is some(holder) { walk_passes(layout, gone, path, holder, holder) }
}

// `at` is the holder or one of its ancestors, so the turns between theirs are its descendants'.
spec fn Layout.is_above(self, at: Int, holder: Int) -> Bool {
  turn_of = @turns.turn_of
  turn_of[holder] <= turn_of[at] and every other in 0..@mounts.size {
    if turn_of[holder] <= turn_of[other] < turn_of[at] {
      parents_turn(@mounts, turn_of, other) <= turn_of[at]
    }
  }
}

// If the walk from `at` ends at the holder, so does the walk from its parent, and so on up.
proof fn walk_passes(layout: Layout, gone: [Int], path: [[u8]], holder: Int, at: Int) {
  require layout.may_be_gone(gone), layout.earliest(gone, path) == holder
  require layout.is_over(gone, path, at), layout.is_above(at, holder)
  require every steps in layout.turns.turn_of[at]..=layout.mounts.size {
    walk_from(layout.mounts, gone, path, at, steps) == holder
  }

  decreases layout.mounts.size - layout.turns.turn_of[at]
  claim holder_of(layout.mounts, gone, path) == holder

  is_best_choice(layout, gone, path, holder, at)
  if layout.mounts[at].parent is some(parent) { walk_passes(layout, gone, path, holder, parent) }
}

// A sibling that the walk preferred would have had its turn before the holder.
proof fn is_best_choice(layout: Layout, gone: [Int], path: [[u8]], holder: Int, at: Int) {
  require layout.may_be_gone(gone), layout.earliest(gone, path) == holder
  require layout.is_over(gone, path, at), layout.is_above(at, holder)

  spec parent = layout.mounts[at].parent

  claim walk.is_best(layout.mounts, gone, path, parent, at)

  only_top_is_unchanged(layout, gone)
}

proof fn keys_find_earliest(layout: Layout, path: Path) {
  claim if layout.points.first(path.key) is some(found) {
    0 <= found < layout.open_in_turn.size
      and layout.earliest([], path.names) == layout.open_in_turn[found]
  } else {
    layout.earliest([], path.names) is none
  }

  prove every at in 0..layout.mounts.size {
    layout.mounts[at].point.key.is_prefix_of(path.key)
      == layout.mounts[at].point.names.is_prefix_of(path.names)
  } by {
    keys_begin_alike(layout.mounts[at].point, path)
  }

  prove layout.points.first(path.key)
    == layout.open_in_turn.find_where(at => layout.mounts[at].point.names.is_prefix_of(path.names))

  finds_among_open(layout.mounts, layout.is_open, layout.turns.order, path)
}

proof fn finds_among_open(mounts: [Mount], is_open: [Bool], order: [Int], path: Path) {
  require is_open.size == mounts.size, every at in order { 0 <= at < mounts.size }

  spec open = order.filter(at => is_open[at])
  spec first = first_over(mounts, is_open, order, [], path.names)

  claim if open.find_where(at => mounts[at].point.names.is_prefix_of(path.names)) is some(found) {
    first == open[found]
  } else {
    first is none
  }

  if order.size > 0 {
    finds_among_open(mounts, is_open, order[..order.size - 1], path)
  }
}
