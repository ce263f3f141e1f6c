// Puts the `where` conditions of a caller's types into refusals. The types enforce those
// themselves, as they're built, so nothing here decides whether a value is accepted.

import type_parts { End, Rule }
import ./problem { Problem, Range }

// Returns the part of `outer` that's within the bounds that the rules declare.
pub fn narrow(outer: Range, rules: [Rule]) -> Range {
  var range = outer
  for rule in rules {
    bounds = rule.range else continue
    if last_inside(bounds.low, step: 1) is some(low) { range.low = max(range.low, low) }
    if last_inside(bounds.high, step: -1) is some(high) { range.high = min(range.high, high) }
  }

  range
}

// `range` is that of the number which broke the rule, or none for any other value.
pub fn problem(rule: Rule, range: Range?) -> Problem {
  if rule.range is not none and rule.message is none and range is some(declared) {
    return :out_of_range(declared)
  }

  :breaks_rule(rule.message else rule.source)
}

// `step` leads from an open end into the range.
fn last_inside(end: End?, step: i8) -> i128? {
  End { words, whole, is_open } = try end
  number = if whole is some(small) { i128(small) } else { i128(try words.to_u64()) }
  if is_open { number + step } else { number }
}
