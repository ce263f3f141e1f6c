// Reads and writes a column of options. The kernel escapes a comma that's inside a value, so the
// column has to be split before it's unescaped.

import ./line_end { can_stand_last }
import ./mount_option { MountOption }
import ./octal
import ./pieces
import ./policy { is_node, is_policy, reads_as_policy }
import ./problem { Problem }
import ./word { is_word, word_of_bytes, write_bytes }

part proofs/option_splits, proofs/option_words

pub fn read<T: MountOption>(word: [u8]) -> List<T> fails Problem {
  claim if succeeds {
    has_options(word, result) and are_unescaped(result, split(word))
  }

  claim if succeeds { is_copy_of(word_of(result), word) } by {
    writing_makes_a_copy(result, word, split(word))
  }

  claim every items: List<T> {
    if word_of(items) == word { succeeds and identical(result, items) }
  }

  claim if fails problem {
    problem is :not_utf8 and any option in split(word) { not T.can_be(octal.unescaped(option)) }
  }

  words = split(word)
  prove every items: List<T> {
    if word_of(items) == word { words == option_words(items) }
  } by {
    options_are_a_word(items)
    splits_in_one_way(word, words, option_words(items))
  }

  prove every items: List<T> {
    if words == option_words(items) { are_unescaped(items, words) }
  } by {
    options_are_a_word(items)
  }

  var found = List<T>()
  for at, option in words {
    invariant are_unescaped(found, words[..at])
    invariant every items: List<T> {
      if words == option_words(items) { identical(found, items[..at]) }
    }

    found.push(T.from_bytes(octal.unescape(option)))
  }

  found
}

pub spec fn has_options<T: MountOption>(word: [u8], items: [T]) -> Bool {
  opaque

  any words: [[u8]] { is_split(word, words) and are_unescaped(items, words) }
}

// Even a reader that knows nothing of labels finds just the options that `word` has in `written`.
pub spec fn is_copy_of(written: [u8], word: [u8]) -> Bool {
  opaque

  not written.has('"') and any splits: Splits { are_alike(splits, written, word) }
}

// These are in a record because `any` over a list leaves out the longest ones.
spec data Splits { copies: List<List<u8>>, words: List<List<u8>> }

spec fn are_alike(splits: Splits, written: [u8], word: [u8]) -> Bool {
  Splits { copies, words } = splits
  is_split(written, copies)
    and is_split(word, words)
    and copies.size == words.size
    and every at in 0..words.size { octal.unescaped(copies[at]) == octal.unescaped(words[at]) }
}

spec fn are_unescaped<T: MountOption>(items: [T], words: [[u8]]) -> Bool {
  items.size == words.size
    and every at in 0..words.size { items[at].to_bytes() == octal.unescaped(words[at]) }
}

// SELinux prints these with their commas unescaped, as in `context="u:r:t:s0:c1,c2"`.
const label_starts: [Str] = ["context=", "fscontext=", "defcontext=", "rootcontext="]

// A label is in quotes, with no quote inside it and nothing after it.
spec fn is_label(option: [u8]) -> Bool {
  [start, _, after] = option.parts('"') else return false
  after.size == 0
    and (start == "context="
      or start == "fscontext="
      or start == "defcontext="
      or start == "rootcontext=")
}

spec fn is_one_option(option: [u8]) -> Bool {
  not option.has(',') or is_label(option) or reads_as_policy(option)
}

// No policy stops short of its last node.
spec fn has_whole_policies(options: [[u8]]) -> Bool {
  every at in 1..options.size {
    not (reads_as_policy(options[at - 1]) and is_node(options[at]))
  }
}

// The options make up the whole column, in order, and none hides another inside it.
pub spec fn is_split(word: [u8], options: [[u8]]) -> Bool {
  options.flat_map(option => option.parts(',')) == pieces.pieces_of(word, ',')
    and has_whole_policies(options)
    and every option in options { is_one_option(option) }
}

// Returns the options with their escapes still in them.
pub fn split(word: [u8]) -> List<List<u8>> {
  claim is_split(word, result)

  parts = pieces.split(word, ',')
  var options = List<List<u8>>(), at = 0
  while at < parts.size {
    // The options so far make up the parts that have been passed.
    invariant 0 <= at <= parts.size and options.flat_map(option => option.parts(',')) == parts[..at]

    // Each is one whole option, and the last can't take in the next part.
    invariant has_whole_policies(options) and every option in options { is_one_option(option) }
    invariant if at < parts.size and options.last() is some(last) and reads_as_policy(last) {
      not is_node(parts[at])
    }

    end = at + (parts_in_label(parts[at..]) else parts_in_policy(parts[at..]) else 1)
    proof pieces.splits_back(parts[at..end], ',')
    options.push(parts[at..end].join(","))
    at = end
  }

  options
}

// Returns none unless `parts` begins with a label that its commas have cut up. Other quotes mean
// nothing. If they did, one in a folder's name could hide the options after it.
fn parts_in_label(parts: [[u8]]) -> Int? {
  require parts.size > 0
  claim if result is some(count) {
    1 < count <= parts.size and parts[0].has('"') and is_label(parts[..count].join(","))
  }

  if not parts[0].has('"') { return none }
  count = (try parts[1..].find_where(part => part.has('"'))) + 2
  label = parts[..count].join(",")
  [start, _, after] = label.split('"').list() else return none
  if after.is_empty() and label_starts.any(known => known.bytes == start) { count } else { none }
}

// Returns none unless `parts` begins with a policy.
fn parts_in_policy(parts: [[u8]]) -> Int? {
  require parts.size > 0
  claim (result is not none) == is_policy(parts[0])
  claim if result is some(count) {
    1 <= count <= parts.size
      and (count == parts.size or not is_node(parts[count]))
      and every part in parts[1..count] { is_node(part) }
  }

  if not policy.matches(parts[0]) { return none }
  nodes = parts[1..].find_where(part => not policy.matches_node(part)) else return parts.size
  nodes + 1
}

pub fn write<T: MountOption>(items: [T]) -> List<u8> {
  claim result == word_of(items) and is_word(result) and can_stand_last(result)

  proof options_are_a_word(items)
  words = List.filled_by(
    items.size,
    at => write_option(
      items[at].to_bytes(),
      previous: if at > 0 { items[at - 1].to_bytes() } else { [] },
    ),
  )
  pieces.join(words, ',')
}

pub spec fn word_of<T: MountOption>(items: [T]) -> [u8] { pieces.joined(option_words(items), ',') }

// A carriage return that ended the last option would be read as part of the line's end.
const reserved_in_option = ",\"\r"

pub spec fn option_words<T: MountOption>(items: [T]) -> [[u8]] {
  range_list(0, items.size)
    .map(at => word_of_option(items[at].to_bytes(), option_before(items, at)))
}

spec fn option_before<T: MountOption>(items: [T], at: Int) -> [u8] {
  if 0 < at <= items.size { items[at - 1].to_bytes() } else { [] }
}

spec fn word_of_option(option: [u8], previous: [u8]) -> [u8] {
  opaque

  if is_policy(option) {
    colon = option.find_or_end(':')
    octal.escaped(option[..colon], reserved_in_option) + option[colon..]
  } else if is_node(option) and is_policy(previous) {
    octal.escaped(option[..1], option[..1]) + option[1..]
  } else {
    word_of_bytes(option, reserved_in_option)
  }
}

// `previous` is the option before this one, or empty if this is the first.
fn write_option(option: [u8], previous: [u8]) -> List<u8> {
  claim result == word_of_option(option, previous)

  if policy.matches(option) {
    colon = option.find_or_end(':')
    octal.escape(option[..colon], reserved_in_option) + option[colon..]
  } else if policy.matches_node(option) and policy.matches(previous) {
    // With its first digit escaped, it can't be read back as one of that policy's nodes.
    octal.escape(option[..1], option[..1]) + option[1..]
  } else {
    write_bytes(option, reserved_in_option)
  }
}
