// A column of options, as a list. The kernel escapes a comma that's inside a value, so the column
// has to be split before it's unescaped.

import ./pieces

// SELinux prints these with their commas unescaped, as in `context="u:r:t:s0:c1,c2"`.
const label_starts: [Str] = ["context=", "fscontext=", "defcontext=", "rootcontext="]

// A label is in quotes, with no quote inside it and nothing after it.
spec fn is_label(option: [u8]) -> Bool {
  [start, _, after] = option.parts('"') else return false
  after.size == 0
    and (start == "context="
      or start == "fscontext="
      or start == "defcontext="
      or start == "rootcontext=")
}

// The options make up the whole column, in order, and none hides another inside it.
pub spec fn is_split(word: [u8], options: [[u8]]) -> Bool {
  options.flat_map(option => option.parts(',')) == pieces.pieces_of(word, ',')
    and every option in options { not option.has(',') or is_label(option) }
}

// Returns the options with their escapes still in them.
pub fn split(word: [u8]) -> List<List<u8>> {
  claim is_split(word, result)
  claim if not word.has('"') { result == pieces.pieces_of(word, ',') }

  parts = pieces.split(word, ',')
  var options = List<List<u8>>(), at = 0
  while at < parts.size {
    // The options so far make up the parts that have been passed.
    invariant 0 <= at <= parts.size and options.flat_map(option => option.parts(',')) == parts[..at]
    invariant every option in options { not option.has(',') or is_label(option) }
    invariant if not word.has('"') { options == parts[..at] }

    end = at + (parts_in_label(parts[at..]) else 1)
    proof pieces.splits_back(parts[at..end], ',')
    options.push(parts[at..end].join(","))
    at = end
  }

  options
}

// Returns none unless `parts` begins with a label that its commas have cut up. Other quotes mean
// nothing. If they did, one in a folder's name could hide the options after it.
fn parts_in_label(parts: [[u8]]) -> Int? {
  require parts.size > 0
  claim if result is some(count) {
    1 < count <= parts.size and parts[0].has('"') and is_label(parts[..count].join(","))
  }

  if not parts[0].has('"') { return none }
  count = (try parts[1..].find_where(part => part.has('"'))) + 2
  label = parts[..count].join(",")
  [start, _, after] = label.split('"').list() else return none
  if after.is_empty() and label_starts.any(known => known.bytes == start) { count } else { none }
}
