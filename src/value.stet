// How a field's value is spelled as one word of a line.

import type_parts { Unmet }
import ./column { Kind }
import ./integer { Integer }
import ./octal
import ./options
import ./pieces
import ./policy { is_node, is_policy }
import ./problem { Problem, Range }
import ./rules

part proofs/value

// A word can't be taken for two columns, two lines or the lone dash.
pub spec fn is_word(word: [u8]) -> Bool {
  word != "-" and every byte in word { not octal.is_separator(byte) }
}

pub trait Value: Owned reads, builds {
  else "A field can be an integer, an optional integer, Text, List<u8>, List<Text>, List<List<u8>> or Bool."

  const kind: Kind
  const range: Range? = none  // A number has one. It's only used to word a refusal.

  spec word(self) -> [u8]

  to_word(self) -> List<u8>
    claim result == @word() and is_word(result)
    claim if Self.kind == :options { not result.has('\r') }

  from_word(word: [u8]) -> Self fails Problem
    claim every value: Self {
      if value.word() == word { succeeds and identical(result, value) }
    }
}

every Integer is Value {
  kind = :number
  range = Self.limits

  spec fn word(self) -> [u8] { signed_decimal(@widened()) }
  fn to_word(self) -> List<u8> { "{@widened()}".into_bytes() }
  fn from_word(word: [u8]) -> Self fails Problem { integer.read<Self>(word) }
}

// A type with a `where`, or a distinct one, is spelled as the type beneath it, which is its only
// part.
every wrapper of Value is Value {
  kind = beneath().0
  range = beneath().1.map(outer => rules.narrow(outer, Self.facts.rules))

  fn beneath() -> (Kind, Range?) {
    for _<F> in Self { return (F.kind, F.range) }
    never
  }

  spec fn word(self) -> [u8] {
    for part in Self { return self[part].word() }
    never
  }

  fn to_word(self) -> List<u8> {
    for part in Self { return self[part].to_word() }
    never
  }

  fn from_word(word: [u8]) -> Self fails Problem {
    Self { for _<F> => F.from_word(word) } catch failure {
      problem = match failure {
        Unmet(unmet) => rules.problem(Self.facts.rules[unmet.rule], Self.range)
        Problem(inner) => if inner is :out_of_range(_) and Self.range is some(range) {
          Problem.out_of_range(range)
        } else {
          inner
        }
      }

      fail problem
    }
  }
}

pub Text is Value {
  kind = :text

  spec fn word(self) -> [u8] { word_of_bytes(@bytes, "") }
  fn to_word(self) -> List<u8> { write_bytes(self, "") }
  fn from_word(word: [u8]) -> Text fails Problem { read_text(word) }
}

// A list is spelled by the type of its items.
pub trait Item: Owned {
  const list_kind: Kind

  spec list_word(items: [Self]) -> [u8]

  write_list(items: [Self]) -> List<u8>
    claim result == Self.list_word(items) and is_word(result)
    claim if Self.list_kind == :options { not result.has('\r') }

  read_list(word: [u8]) -> List<Self> fails Problem
    claim every items: List<Self> {
      if Self.list_word(items) == word { succeeds and identical(result, items) }
    }
}

pub List<T: Item> is Value {
  kind = T.list_kind

  spec fn word(self) -> [u8] { T.list_word(self) }
  fn to_word(self) -> List<u8> { T.write_list(self) }
  fn from_word(word: [u8]) -> List<T> fails Problem { T.read_list(word) }
}

// A path needn't be UTF-8, so a `List<u8>` can hold any.
pub u8 is Item {
  list_kind = :text

  spec fn list_word(items: [u8]) -> [u8] { word_of_bytes(items, "") }
  fn write_list(items: [u8]) -> List<u8> { write_bytes(items, "") }
  fn read_list(word: [u8]) -> List<u8> { octal.unescape(word) }
}

// One of a column's options. Its type only decides which bytes it can hold, so every list of
// options is split, unescaped and written in the same way.
pub trait Option: Owned {
  spec can_be(bytes: [u8]) -> Bool

  to_bytes(self) -> [u8]

  from_bytes(take bytes: List<u8>) -> Self fails Problem
    claim if succeeds { result.to_bytes() == old bytes }
    claim if fails problem { problem is :not_utf8 and not Self.can_be(old bytes) }
    claim every option: Self {
      if option.to_bytes() == old bytes { succeeds and identical(result, option) }
    }
}

pub Text is Option {
  spec fn can_be(bytes: [u8]) -> Bool { bytes.utf8() is not none }
  fn to_bytes(self) -> [u8] { @bytes }
  fn from_bytes(take bytes: List<u8>) -> Text fails Problem {
    bytes.into_text() else fail :not_utf8
  }
}

pub List<T: Byte> is Option {
  spec fn can_be(_bytes: [u8]) -> Bool { true }
  fn to_bytes(self) -> [u8] { T.bytes_of(self) }
  fn from_bytes(take bytes: List<u8>) -> List<T> { T.list_of(bytes) }
}

// Only u8 is one. Stet can't give a trait to `List<u8>` alone, so this is what keeps other lists
// from being options.
pub trait Byte: Owned {
  bytes_of(list: [Self]) -> [u8]

  list_of(take bytes: List<u8>) -> List<Self>
    claim Self.bytes_of(result) == old bytes
    claim every list: List<Self> {
      if Self.bytes_of(list) == old bytes { identical(result, list) }
    }
}

pub u8 is Byte {
  fn bytes_of(list: [u8]) -> [u8] { list }
  fn list_of(take bytes: List<u8>) -> List<u8> { bytes }
}

// A `List<Text>` or a `List<List<u8>>` holds a column's options one by one.
every other Option is Item {
  list_kind = :options

  spec fn list_word(items: [Self]) -> [u8] { pieces.joined(option_words(items), ',') }

  fn write_list(items: [Self]) -> List<u8> {
    proof options_are_a_word(items)
    words = List.filled_by(
      items.size,
      at => write_option(
        items[at].to_bytes(),
        previous: if at > 0 { items[at - 1].to_bytes() } else { [] },
      ),
    )
    pieces.join(words, ',')
  }

  fn read_list(word: [u8]) -> List<Self> fails Problem { read_options<Self>(word) }
}

// A carriage return that ended the last option would be read as part of the line's end.
const reserved_in_option = ",\"\r"

pub spec fn option_words<T: Option>(items: [T]) -> [[u8]] {
  range_list(0, items.size)
    .map(at => word_of_option(items[at].to_bytes(), option_before(items, at)))
}

spec fn option_before<T: Option>(items: [T], at: Int) -> [u8] {
  if 0 < at <= items.size { items[at - 1].to_bytes() } else { [] }
}

spec fn word_of_option(option: [u8], previous: [u8]) -> [u8] {
  opaque

  if is_policy(option) {
    colon = option.find_or_end(':')
    octal.escaped(option[..colon], reserved_in_option) + option[colon..]
  } else if is_node(option) and is_policy(previous) {
    octal.escaped(option[..1], option[..1]) + option[1..]
  } else {
    word_of_bytes(option, reserved_in_option)
  }
}

// `previous` is the option before this one, or empty if this is the first.
fn write_option(option: [u8], previous: [u8]) -> List<u8> {
  claim result == word_of_option(option, previous)

  if policy.matches(option) {
    colon = option.find_or_end(':')
    octal.escape(option[..colon], reserved_in_option) + option[colon..]
  } else if policy.matches_node(option) and policy.matches(previous) {
    // With its first digit escaped, it can't be read back as one of that policy's nodes.
    octal.escape(option[..1], option[..1]) + option[1..]
  } else {
    write_bytes(option, reserved_in_option)
  }
}

pub proof fn options_are_a_word<T: Option>(items: [T]) {
  spec word = pieces.joined(option_words(items), ',')

  claim is_word(word) and not word.has('"') and options.is_split(word, option_words(items))
  claim are_unescaped(items, option_words(items)) and not word.has('\r')

  prove every at in 0..items.size {
    spells_option(option_words(items)[at], items[at].to_bytes(), option_before(items, at))
  } by {
    option_is_spelled(items[at].to_bytes(), option_before(items, at))
  }

  options.joining_is_split(option_words(items))
  pieces.has_no_other_byte(option_words(items), ',', ' ')
  pieces.has_no_other_byte(option_words(items), ',', '\t')
  pieces.has_no_other_byte(option_words(items), ',', '\n')
  pieces.has_no_other_byte(option_words(items), ',', '\r')
}

pub spec fn has_options<T: Option>(word: [u8], items: [T]) -> Bool {
  opaque

  any words: [[u8]] {
    options.is_split(word, words) and are_unescaped(items, words)
  }
}

// Even a reader that knows nothing of labels finds just the options that `word` has in `written`.
pub spec fn is_copy_of(written: [u8], word: [u8]) -> Bool {
  opaque

  not written.has('"') and any splits: Splits { are_alike(splits, written, word) }
}

// These are in a record because `any` over a list leaves out the longest ones.
spec data Splits { copies: List<List<u8>>, words: List<List<u8>> }

spec fn are_alike(splits: Splits, written: [u8], word: [u8]) -> Bool {
  Splits { copies, words } = splits
  options.is_split(written, copies)
    and options.is_split(word, words)
    and copies.size == words.size
    and every at in 0..words.size { octal.unescaped(copies[at]) == octal.unescaped(words[at]) }
}

spec fn are_unescaped<T: Option>(items: [T], words: [[u8]]) -> Bool {
  items.size == words.size
    and every at in 0..words.size { items[at].to_bytes() == octal.unescaped(words[at]) }
}

pub fn read_options<T: Option>(word: [u8]) -> List<T> fails Problem {
  claim if succeeds {
    has_options(word, result) and are_unescaped(result, options.split(word))
  }

  claim if succeeds { is_copy_of(pieces.joined(option_words(result), ','), word) } by {
    writing_makes_a_copy(result, word, options.split(word))
  }

  claim every items: List<T> {
    if pieces.joined(option_words(items), ',') == word { succeeds and identical(result, items) }
  }

  claim if fails problem {
    problem is :not_utf8
      and any option in options.split(word) { not T.can_be(octal.unescaped(option)) }
  }

  words = options.split(word)
  prove every items: List<T> {
    if pieces.joined(option_words(items), ',') == word { words == option_words(items) }
  } by {
    options_are_a_word(items)
    options.splits_in_one_way(word, words, option_words(items))
  }

  prove every items: List<T> {
    if words == option_words(items) { are_unescaped(items, words) }
  } by {
    options_are_a_word(items)
  }

  var found = List<T>()
  for at, option in words {
    invariant are_unescaped(found, words[..at])
    invariant every items: List<T> {
      if words == option_words(items) { identical(found, items[..at]) }
    }

    found.push(T.from_bytes(octal.unescape(option)))
  }

  found
}

spec fn word_of_bytes(bytes: [u8], reserved: [u8]) -> [u8] {
  claim is_word(result)
  claim every byte in result { not reserved.has(byte) or byte == '\\' or '0' <= byte <= '7' }
  claim octal.unescaped(result) == bytes by {
    octal.escaping_reads_back(bytes, reserved)
    octal.escaping_reads_back(bytes, "-")
  }

  octal.escaped(bytes, if bytes == "-" { "-" } else { reserved })
}

// A value that's just "-" is escaped, so that it can't be taken for the end of the tags.
fn write_bytes(bytes: [u8], reserved: [u8]) -> List<u8> {
  claim result == word_of_bytes(bytes, reserved)

  octal.escape(bytes, if bytes == "-" { "-" } else { reserved })
}

fn read_text(word: [u8]) -> Text fails Problem {
  claim if succeeds { result.bytes == octal.unescaped(word) }
  claim if fails problem { problem is :not_utf8 }
  claim succeeds == (octal.unescaped(word).utf8() is not none)

  octal.unescape(word).into_text() else fail :not_utf8
}
