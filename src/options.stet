// A column of options, as a list. The kernel escapes a comma that's inside a value, so the column
// has to be split before it's unescaped.

import ./pieces

// SELinux prints these with their commas unescaped, as in `context="u:r:t:s0:c1,c2"`.
const label_names: [Str] = ["context", "fscontext", "defcontext", "rootcontext"]

// A label is in quotes, with no quote inside it and nothing after it.
spec fn is_label(option: [u8]) -> Bool {
  [start, _, after] = option.parts('"') else return false
  after.size == 0
    and (start == "context="
      or start == "fscontext="
      or start == "defcontext="
      or start == "rootcontext=")
}

// The options make up the whole column, in order, and none hides another inside it.
pub spec fn is_split(word: [u8], options: [[u8]]) -> Bool {
  options.flat_map(option => option.parts(',')) == pieces.pieces_of(word, ',')
    and every option in options { not option.has(',') or is_label(option) }
}

// Returns the options with their escapes still in them.
pub fn split(word: [u8]) -> List<List<u8>> {
  claim is_split(word, result)
  claim if not word.has('"') { result == pieces.pieces_of(word, ',') }

  parts = pieces.split(word, ',')
  if not word.has('"') { return parts.map(part => copy part) }

  var options = List<List<u8>>()
  for part in parts {
    if edit options.last() is some(previous) and is_open_label(previous) {
      previous.push(',')
      previous.extend(part)
    } else {
      options.push(part)
    }
  }

  options
}

// Other quotes mean nothing. If they did, one in a folder's name could hide the options after it.
fn is_open_label(option: [u8]) -> Bool {
  (name, rest) = option.cut_bytes(`="`)
  rest is some(label) and not label.ends_with(`"`) and label_names.any(known => known.bytes == name)
}
