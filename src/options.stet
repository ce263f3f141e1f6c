// A column of options, as a list. The kernel escapes a comma that's inside a value, so the column
// has to be split before it's unescaped.

import ./pieces

// SELinux prints these with their commas unescaped, as in `context="u:r:t:s0:c1,c2"`.
const label_names: [Str] = ["context", "fscontext", "defcontext", "rootcontext"]

pub spec fn is_label(option: [u8]) -> Bool {
  option.starts_with(`context="`)
    or option.starts_with(`fscontext="`)
    or option.starts_with(`defcontext="`)
    or option.starts_with(`rootcontext="`)
}

pub spec fn has_no_label(word: [u8]) -> Bool {
  every piece in pieces.pieces_of(word, ',') { not is_label(piece) }
}

// Returns the options with their escapes still in them.
pub fn split(word: [u8]) -> List<List<u8>> {
  claim if not word.has('"') or has_no_label(word) { result == pieces.pieces_of(word, ',') }

  parts = pieces.split(word, ',')
  if not word.has('"') { return parts.map(part => copy part) }

  var options = List<List<u8>>()
  for at, part in parts {
    invariant if has_no_label(word) { options == parts[..at] }

    if edit options.last() is some(previous) and is_open_label(previous) {
      previous.push(',')
      previous.extend(part)
    } else {
      options.push(part)
    }
  }

  options
}

// Other quotes mean nothing. If they did, one in a folder's name could hide the options after it.
fn is_open_label(option: [u8]) -> Bool {
  claim if result { is_label(option) }

  (name, rest) = option.cut_bytes(`="`)
  rest is some(label) and not label.ends_with(`"`) and label_names.any(known => known.bytes == name)
}
