// How a field's value is spelled as one word of a line.

import type_parts { Unmet }
import ./column { Kind }
import ./integer { Integer }
import ./line_end { can_stand_last }
import ./mount_option { MountOption }
import ./octal
import ./options
import ./problem { Problem, Range }
import ./rules
import ./word { is_word, word_of_bytes, write_bytes }

pub trait Value: Owned reads, builds {
  else "A field can be an integer, an optional integer, Text, List<u8>, List<Text>, List<List<u8>> or Bool."

  const kind: Kind
  const range: Range? = none  // A number has one. It's only used to word a refusal.

  spec word(self) -> [u8]

  to_word(self) -> List<u8>
    claim result == @word() and is_word(result)
    // Options may be a line's last column. `Field.to_cell` passes this on to `cells.end_plainly`.
    claim if Self.kind == :options { can_stand_last(result) }

  from_word(word: [u8]) -> Self fails Problem
    claim every value: Self {
      if value.word() == word { succeeds and identical(result, value) }
    }
}

every Integer is Value {
  kind = :number
  range = Self.limits

  spec fn word(self) -> [u8] { signed_decimal(@widened()) }
  fn to_word(self) -> List<u8> { "{@widened()}".into_bytes() }
  fn from_word(word: [u8]) -> Self fails Problem { integer.read<Self>(word) }
}

// A type with a `where`, or a distinct one, is spelled as the type beneath it, which is its only
// part.
every wrapper of Value is Value {
  kind = beneath().0
  range = beneath().1.map(outer => rules.narrow(outer, Self.facts.rules))

  fn beneath() -> (Kind, Range?) {
    for _<F> in Self { return (F.kind, F.range) }
    never
  }

  spec fn word(self) -> [u8] {
    for part in Self { return self[part].word() }
    never
  }

  fn to_word(self) -> List<u8> {
    for part in Self { return self[part].to_word() }
    never
  }

  fn from_word(word: [u8]) -> Self fails Problem {
    Self { for _<F> => F.from_word(word) } catch failure {
      problem = match failure {
        Unmet(unmet) => rules.problem(Self.facts.rules[unmet.rule], Self.range)
        Problem(inner) => if inner is :out_of_range(_) and Self.range is some(range) {
          Problem.out_of_range(range)
        } else {
          inner
        }
      }

      fail problem
    }
  }
}

pub Text is Value {
  kind = :text

  spec fn word(self) -> [u8] { word_of_bytes(@bytes, "") }
  fn to_word(self) -> List<u8> { write_bytes(self, "") }
  fn from_word(word: [u8]) -> Text fails Problem { read_text(word) }
}

// A list is spelled by the type of its items. These claims are those that it needs to be a Value.
pub trait Item: Owned {
  const list_kind: Kind

  spec list_word(items: [Self]) -> [u8]

  write_list(items: [Self]) -> List<u8>
    claim result == Self.list_word(items) and is_word(result)
    claim if Self.list_kind == :options { can_stand_last(result) }

  read_list(word: [u8]) -> List<Self> fails Problem
    claim every items: List<Self> {
      if Self.list_word(items) == word { succeeds and identical(result, items) }
    }
}

pub List<T: Item> is Value {
  kind = T.list_kind

  spec fn word(self) -> [u8] { T.list_word(self) }
  fn to_word(self) -> List<u8> { T.write_list(self) }
  fn from_word(word: [u8]) -> List<T> fails Problem { T.read_list(word) }
}

// A path needn't be UTF-8, so a `List<u8>` can hold any.
pub u8 is Item {
  list_kind = :text

  spec fn list_word(items: [u8]) -> [u8] { word_of_bytes(items, "") }
  fn write_list(items: [u8]) -> List<u8> { write_bytes(items, "") }
  fn read_list(word: [u8]) -> List<u8> { octal.unescape(word) }
}

// A `List<Text>` or a `List<List<u8>>` holds a column's options one by one.
every other MountOption is Item {
  list_kind = :options

  spec fn list_word(items: [Self]) -> [u8] { options.word_of(items) }
  fn write_list(items: [Self]) -> List<u8> { options.write(items) }
  fn read_list(word: [u8]) -> List<Self> fails Problem { options.read<Self>(word) }
}

fn read_text(word: [u8]) -> Text fails Problem {
  claim if succeeds { result.bytes == octal.unescaped(word) }
  claim if fails problem { problem is :not_utf8 }
  claim succeeds == (octal.unescaped(word).utf8() is not none)

  octal.unescape(word).into_text() else fail :not_utf8
}
