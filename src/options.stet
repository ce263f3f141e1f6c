// A column of options, as a list. The kernel escapes a comma that's inside a value, so the column
// has to be split before it's unescaped.

import ./pieces
import ./policy { is_node, is_policy }

part proofs/options

// SELinux prints these with their commas unescaped, as in `context="u:r:t:s0:c1,c2"`.
const label_starts: [Str] = ["context=", "fscontext=", "defcontext=", "rootcontext="]

// A label is in quotes, with no quote inside it and nothing after it.
spec fn is_label(option: [u8]) -> Bool {
  [start, _, after] = option.parts('"') else return false
  after.size == 0
    and (start == "context="
      or start == "fscontext="
      or start == "defcontext="
      or start == "rootcontext=")
}

// The first part starts a policy, and each of the others is a node.
pub spec fn is_bare_policy(option: [u8]) -> Bool {
  parts = option.parts(',')
  is_policy(parts[0]) and every part in parts[1..] { is_node(part) }
}

spec fn is_one_option(option: [u8]) -> Bool {
  not option.has(',') or is_label(option) or is_bare_policy(option)
}

// No policy stops short of its last node.
spec fn has_whole_policies(options: [[u8]]) -> Bool {
  every at in 1..options.size {
    not (is_bare_policy(options[at - 1]) and is_node(options[at]))
  }
}

// The options make up the whole column, in order, and none hides another inside it.
pub spec fn is_split(word: [u8], options: [[u8]]) -> Bool {
  options.flat_map(option => option.parts(',')) == pieces.pieces_of(word, ',')
    and has_whole_policies(options)
    and every option in options { is_one_option(option) }
}

// Returns the options with their escapes still in them.
pub fn split(word: [u8]) -> List<List<u8>> {
  spec is_plain = not word.has('"') and every part in word.parts(',') { not is_policy(part) }

  claim is_split(word, result)
  claim if is_plain { result == pieces.pieces_of(word, ',') }

  parts = pieces.split(word, ',')
  var options = List<List<u8>>(), at = 0
  while at < parts.size {
    // The options so far make up the parts that have been passed.
    invariant 0 <= at <= parts.size and options.flat_map(option => option.parts(',')) == parts[..at]
    invariant if is_plain { options == parts[..at] }

    // Each is one whole option, and the last can't take in the next part.
    invariant has_whole_policies(options) and every option in options { is_one_option(option) }
    invariant if at < parts.size and options.last() is some(last) and is_bare_policy(last) {
      not is_node(parts[at])
    }

    end = at + (parts_in_label(parts[at..]) else parts_in_policy(parts[at..]) else 1)
    proof pieces.splits_back(parts[at..end], ',')
    options.push(parts[at..end].join(","))
    at = end
  }

  options
}

// Returns none unless `parts` begins with a label that its commas have cut up. Other quotes mean
// nothing. If they did, one in a folder's name could hide the options after it.
fn parts_in_label(parts: [[u8]]) -> Int? {
  require parts.size > 0
  claim if result is some(count) {
    1 < count <= parts.size and parts[0].has('"') and is_label(parts[..count].join(","))
  }

  if not parts[0].has('"') { return none }
  count = (try parts[1..].find_where(part => part.has('"'))) + 2
  label = parts[..count].join(",")
  [start, _, after] = label.split('"').list() else return none
  if after.is_empty() and label_starts.any(known => known.bytes == start) { count } else { none }
}

// Returns none unless `parts` begins with a policy.
fn parts_in_policy(parts: [[u8]]) -> Int? {
  require parts.size > 0
  claim (result is not none) == is_policy(parts[0])
  claim if result is some(count) {
    1 <= count <= parts.size
      and (count == parts.size or not is_node(parts[count]))
      and every part in parts[1..count] { is_node(part) }
  }

  if not policy.matches(parts[0]) { return none }
  nodes = parts[1..].find_where(part => not policy.matches_node(part)) else return parts.size
  nodes + 1
}
