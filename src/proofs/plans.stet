// A plan's steps are the open mounts in the folder, up to the turn of what holds the folder above.

part of layout

spec fn Layout.end_for(self, folder: [[u8]]) -> Int {
  if folder.size == 0 { return @mounts.size }
  base = @earliest([], folder[..folder.size - 1]) else return @mounts.size
  @turns.turn_of[base]
}

spec fn Layout.is_step(self, folder: [[u8]], end: Int, at: Int) -> Bool {
  walk.is_within(@mounts, folder, at)
    and @is_open[at]
    and @turns.turn_of[at] < end
    and @mounts[at].point.depth > 0
}

spec fn Layout.steps_before(self, folder: [[u8]], end: Int, turn: Int) -> [Int] {
  if 0 <= turn <= @mounts.size {
    @turns.order[..turn].filter(at => @is_step(folder, end, at))
  } else {
    []
  }
}

spec fn Layout.are_earlier_steps(self, folder: [[u8]], end: Int, turn: Int, gone: [Int]) -> Bool {
  every at in 0..@mounts.size {
    gone.has(at) == (@is_step(folder, end, at) and @turns.turn_of[at] < turn)
  }
}

proof fn has_earlier_steps(layout: Layout, folder: [[u8]], end: Int, turn: Int) {
  require 0 <= turn <= layout.mounts.size
  claim layout.are_earlier_steps(folder, end, turn, layout.steps_before(folder, end, turn))
}

proof fn plans_so_far(layout: Layout, folder: [[u8]], end: Int, turn: Int) {
  require 0 <= turn <= layout.mounts.size, end == layout.end_for(folder)

  spec steps = layout.steps_before(folder, end, turn)

  claim steps == walk.steps_of(layout.mounts, folder, layout.turns.order[..turn])
  claim walk.are_safe(layout.mounts, folder, steps)

  if turn > 0 {
    at = layout.turns.order[turn - 1]
    gone = layout.steps_before(folder, end, turn - 1)
    plans_so_far(layout, folder, end, turn - 1)
    decides_a_turn(layout, folder, end, gone, at)
  }
}

proof fn decides_a_turn(layout: Layout, folder: [[u8]], end: Int, gone: [Int], at: Int) {
  require 0 <= at < layout.mounts.size, end == layout.end_for(folder)
  require layout.are_earlier_steps(folder, end, layout.turns.turn_of[at], gone)

  spec point = layout.mounts[at].point.names

  claim if walk.is_within(layout.mounts, folder, at) and point.size > 0 {
    walk.holds_own_point(layout.mounts, gone, at) == layout.is_step(folder, end, at)
  }

  claim if layout.is_step(folder, end, at) { walk.is_safe(layout.mounts, folder, gone, at) }

  walk_ends_at_earliest(layout, gone, point)
  if walk.is_within(layout.mounts, folder, at) and point.size > 0 {
    if layout.is_step(folder, end, at) {
      if layout.earliest(gone, point) is some(first) {
        covers_only_if_later(layout, folder, end, at, first)
      }
    } else if layout.is_open[at]
        and folder.size > 0
        and layout.earliest([], folder[..folder.size - 1]) is some(base) {
      // What holds the folder above is still there, and covers this mount.
      prove layout.is_over(gone, point, base) and base != at
    }
  }
}

// An open mount over a step's mount point is a step too, or else has a later turn.
proof fn covers_only_if_later(layout: Layout, folder: [[u8]], end: Int, at: Int, other: Int) {
  require end == layout.end_for(folder), layout.is_step(folder, end, at)
  require layout.is_over([], layout.mounts[at].point.names, other)
  claim layout.is_step(folder, end, other)
    or layout.turns.turn_of[other] >= layout.turns.turn_of[at]

  if layout.mounts[other].point.depth < folder.size {
    // It's over the folder above too, so its turn is no earlier than `end`.
    prove layout.is_over([], folder[..folder.size - 1], other)
  } else if layout.mounts[other].point.depth == 0 {
    // An open mount on `/` is the only top, which has the last turn.
    last = layout.turns.order[layout.mounts.size - 1]
    prove layout.mounts[last].parent is none and other == last
  }
}
