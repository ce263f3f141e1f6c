// A plan's steps are the open mounts in the folder, up to the turn of what holds the folder above.

part of hierarchy

spec fn Hierarchy.end_for(self, folder: [[u8]]) -> Int {
  if folder.size == 0 { return @mounts.size }
  base = @earliest([], folder[..folder.size - 1]) else return @mounts.size
  @turns.turn_of[base]
}

spec fn Hierarchy.is_step(self, folder: [[u8]], end: Int, at: Int) -> Bool {
  plans.is_within(@mounts, folder, at)
    and @is_open[at]
    and @turns.turn_of[at] < end
    and @mounts[at].point.depth > 0
}

spec fn Hierarchy.steps_before(self, folder: [[u8]], end: Int, turn: Int) -> [Int] {
  if 0 <= turn <= @mounts.size {
    @turns.order[..turn].filter(at => @is_step(folder, end, at))
  } else {
    []
  }
}

spec fn Hierarchy.are_earlier_steps(
  self,
  folder: [[u8]],
  end: Int,
  turn: Int,
  gone: [Int],
) -> Bool {
  every at in 0..@mounts.size {
    gone.has(at) == (@is_step(folder, end, at) and @turns.turn_of[at] < turn)
  }
}

proof fn has_earlier_steps(tree: Hierarchy, folder: [[u8]], end: Int, turn: Int) {
  require 0 <= turn <= tree.mounts.size
  claim tree.are_earlier_steps(folder, end, turn, tree.steps_before(folder, end, turn))
}

proof fn plans_so_far(tree: Hierarchy, folder: [[u8]], end: Int, turn: Int) {
  require 0 <= turn <= tree.mounts.size, end == tree.end_for(folder)

  spec steps = tree.steps_before(folder, end, turn)

  claim steps == plans.steps_of(tree.mounts, folder, tree.turns.order[..turn])
  claim plans.are_safe(tree.mounts, folder, steps)

  if turn > 0 {
    at = tree.turns.order[turn - 1]
    gone = tree.steps_before(folder, end, turn - 1)
    plans_so_far(tree, folder, end, turn - 1)
    decides_a_turn(tree, folder, end, gone, at)
  }
}

proof fn decides_a_turn(tree: Hierarchy, folder: [[u8]], end: Int, gone: [Int], at: Int) {
  require 0 <= at < tree.mounts.size, end == tree.end_for(folder)
  require tree.are_earlier_steps(folder, end, tree.turns.turn_of[at], gone)

  spec point = tree.mounts[at].point.names

  claim if plans.is_within(tree.mounts, folder, at) and point.size > 0 {
    walk.holds_own_point(tree.mounts, gone, at) == tree.is_step(folder, end, at)
  }

  claim if tree.is_step(folder, end, at) { plans.is_safe(tree.mounts, folder, gone, at) }

  walk_ends_at_earliest(tree, gone, point)
  if plans.is_within(tree.mounts, folder, at) and point.size > 0 {
    if tree.is_step(folder, end, at) {
      if tree.earliest(gone, point) is some(first) {
        covers_only_if_later(tree, folder, end, at, first)
      }
    } else if tree.is_open[at]
        and folder.size > 0
        and tree.earliest([], folder[..folder.size - 1]) is some(base) {
      // What holds the folder above is still there, and covers this mount.
      prove tree.is_over(gone, point, base) and base != at
    }
  }
}

// An open mount over a step's mount point is a step too, or else has a later turn.
proof fn covers_only_if_later(tree: Hierarchy, folder: [[u8]], end: Int, at: Int, other: Int) {
  require end == tree.end_for(folder), tree.is_step(folder, end, at)
  require tree.is_over([], tree.mounts[at].point.names, other)
  claim tree.is_step(folder, end, other) or tree.turns.turn_of[other] >= tree.turns.turn_of[at]

  if tree.mounts[other].point.depth < folder.size {
    // It's over the folder above too, so its turn is no earlier than `end`.
    prove tree.is_over([], folder[..folder.size - 1], other)
  } else if tree.mounts[other].point.depth == 0 {
    // An open mount on `/` is the only top, which has the last turn.
    last = tree.turns.order[tree.mounts.size - 1]
    prove tree.mounts[last].parent is none and other == last
  }
}
