// How a field's value is spelled as one word of a line.

import type_parts { Unmet }
import ./column { Kind }
import ./integer { Integer }
import ./octal
import ./options
import ./pieces
import ./problem { Problem, Range }
import ./rules

// A word can't be taken for two columns, two lines or the lone dash.
pub spec fn is_word(word: [u8]) -> Bool {
  word != "-" and every byte in word { not octal.is_separator(byte) }
}

pub trait Value: Owned reads, builds {
  else "A field can be an integer, an optional integer, Text, List<u8>, List<Text> or Bool."

  const kind: Kind
  const range: Range? = none  // A number has one. It's only used to word a refusal.

  spec word(self) -> [u8]

  to_word(self) -> List<u8>
    claim result == @word() and is_word(result)

  from_word(word: [u8]) -> Self fails Problem
    claim every value: Self {
      if value.word() == word { succeeds and identical(result, value) }
    }
}

every Integer is Value {
  kind = :number
  range = Self.limits

  spec fn word(self) -> [u8] { signed_decimal(@widened()) }
  fn to_word(self) -> List<u8> { "{@widened()}".into_bytes() }
  fn from_word(word: [u8]) -> Self fails Problem { integer.read<Self>(word) }
}

// A type with a `where`, or a distinct one, is spelled as the type beneath it, which is its only
// part.
every wrapper of Value is Value {
  kind = beneath().0
  range = beneath().1.map(outer => rules.narrow(outer, Self.facts.rules))

  fn beneath() -> (Kind, Range?) {
    for _<F> in Self { return (F.kind, F.range) }
    never
  }

  spec fn word(self) -> [u8] {
    for part in Self { return self[part].word() }
    never
  }

  fn to_word(self) -> List<u8> {
    for part in Self { return self[part].to_word() }
    never
  }

  fn from_word(word: [u8]) -> Self fails Problem {
    Self { for _<F> => F.from_word(word) } catch failure {
      problem = match failure {
        Unmet(unmet) => rules.problem(Self.facts.rules[unmet.rule], Self.range)
        Problem(inner) => if inner is :out_of_range(_) and Self.range is some(range) {
          Problem.out_of_range(range)
        } else {
          inner
        }
      }

      fail problem
    }
  }
}

pub Text is Value {
  kind = :text

  spec fn word(self) -> [u8] { word_of_bytes(@bytes, "") }
  fn to_word(self) -> List<u8> { write_bytes(self, "") }
  fn from_word(word: [u8]) -> Text fails Problem { read_text(word) }
}

// A list is spelled by the type of its items.
pub trait Item: Owned {
  const list_kind: Kind

  spec list_word(items: [Self]) -> [u8]

  write_list(items: [Self]) -> List<u8>
    claim result == Self.list_word(items) and is_word(result)

  read_list(word: [u8]) -> List<Self> fails Problem
    claim every items: List<Self> {
      if Self.list_word(items) == word { succeeds and identical(result, items) }
    }
}

pub List<T: Item> is Value {
  kind = T.list_kind

  spec fn word(self) -> [u8] { T.list_word(self) }
  fn to_word(self) -> List<u8> { T.write_list(self) }
  fn from_word(word: [u8]) -> List<T> fails Problem { T.read_list(word) }
}

// A path needn't be UTF-8, so a `List<u8>` can hold any.
pub u8 is Item {
  list_kind = :text

  spec fn list_word(items: [u8]) -> [u8] { word_of_bytes(items, "") }
  fn write_list(items: [u8]) -> List<u8> { write_bytes(items, "") }
  fn read_list(word: [u8]) -> List<u8> { octal.unescape(word) }
}

// A `List<Text>` holds a column's options one by one.
pub Text is Item {
  list_kind = :options

  spec fn list_word(items: [Text]) -> [u8] { pieces.joined(option_words(items), ',') }

  fn write_list(items: [Text]) -> List<u8> {
    proof options_are_a_word(items)
    pieces.join(items.map(item => write_bytes(item, reserved_in_option)), ',')
  }

  fn read_list(word: [u8]) -> List<Text> fails Problem { read_options(word) }
}

const reserved_in_option = `,"`

spec fn option_words(items: [Text]) -> [[u8]] {
  items.map(item => word_of_bytes(item, reserved_in_option))
}

proof fn options_are_a_word(items: [Text]) {
  spec word = pieces.joined(option_words(items), ',')

  claim is_word(word) and not word.has('"') and pieces.pieces_of(word, ',') == option_words(items)

  pieces.reads_back(option_words(items), ',')
  pieces.has_no_other_byte(option_words(items), ',', ' ')
  pieces.has_no_other_byte(option_words(items), ',', '\t')
  pieces.has_no_other_byte(option_words(items), ',', '\n')
  pieces.has_no_other_byte(option_words(items), ',', '"')
}

pub spec fn has_options(word: [u8], texts: [Text]) -> Bool {
  opaque

  any words: [[u8]] {
    options.is_split(word, words) and are_unescaped(texts, words)
  }
}

spec fn are_unescaped(texts: [Text], words: [[u8]]) -> Bool {
  texts.size == words.size
    and every at in 0..words.size { texts[at].bytes == octal.unescaped(words[at]) }
}

fn read_options(word: [u8]) -> List<Text> fails Problem {
  claim if succeeds { has_options(word, result) }
  claim every items: List<Text> {
    if pieces.joined(option_words(items), ',') == word { succeeds and result == items }
  }

  claim if fails problem {
    problem is :not_utf8
      and any option in options.split(word) { octal.unescaped(option).utf8() is none }
  }

  words = options.split(word)
  prove every items: List<Text> {
    if pieces.joined(option_words(items), ',') == word { words == option_words(items) }
  } by {
    options_are_a_word(items)
  }

  var found = List<Text>()
  for at, option in words {
    invariant are_unescaped(found, words[..at])
    invariant every items: List<Text> {
      if words == option_words(items) { found == items[..at] }
    }

    found.push(read_text(option))
  }

  found
}

spec fn word_of_bytes(bytes: [u8], reserved: [u8]) -> [u8] {
  claim is_word(result)
  claim every byte in result { not reserved.has(byte) or byte == '\\' or '0' <= byte <= '7' }
  claim octal.unescaped(result) == bytes by {
    octal.escaping_reads_back(bytes, reserved)
    octal.escaping_reads_back(bytes, "-")
  }

  octal.escaped(bytes, if bytes == "-" { "-" } else { reserved })
}

// A value that's just "-" is escaped, so that it can't be taken for the end of the tags.
fn write_bytes(bytes: [u8], reserved: [u8]) -> List<u8> {
  claim result == word_of_bytes(bytes, reserved)

  octal.escape(bytes, if bytes == "-" { "-" } else { reserved })
}

fn read_text(word: [u8]) -> Text fails Problem {
  claim if succeeds { result.bytes == octal.unescaped(word) }
  claim if fails problem { problem is :not_utf8 }
  claim succeeds == (octal.unescaped(word).utf8() is not none)

  octal.unescape(word).into_text() else fail :not_utf8
}
