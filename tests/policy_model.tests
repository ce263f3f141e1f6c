// Checks policies against a slow model of their rules, which shares no code with the package.

import ./option_columns { column_of, options_in }

fn is_node(text: Str) -> Bool {
  runs = text.split('-').list()
  runs.size <= 2 and runs.all(run => run != "" and run.trim_chars(ascii_set("0123456789")) == "")
}

fn is_policy(text: Str) -> Bool {
  text.starts_with("mpol=")
    and text.cut(':').1 is some(nodes)
    and nodes.split(',').all(node => is_node(node))
}

// The pieces below make no label, and no escape but these two.
fn modeled_options(column: Str) -> List<Text> {
  var parts = column.split(',').list(), options = List<Text>()
  if parts.last() == "" { _ = parts.pop() }
  for part in parts {
    if options.last() is some(last) and is_policy(last) and is_node(part) {
      options[options.size - 1].add(",{part}")
    } else {
      options.push(part)
    }
  }

  options.map(option => option.replace(`\054`, ",").replace(`\062`, "2"))
}

fn escaped(text: Str) -> Text {
  text.replace(`\`, `\134`).replace(",", `\054`).replace(" ", `\040`).replace(`"`, `\042`)
}

fn modeled_word(option: Str) -> Text {
  if option == "-" { return `\055` }
  if is_policy(option) and option.cut(':') is (mode, some(nodes)) {
    return "{escaped(mode)}:{nodes}"
  }

  escaped(option)
}

// Several of these are whole policies and nodes, so that those often stand side by side.
table Piece     | text: Str {
  policy        | "mpol=bind:0"
  next_policy   | ",mpol=bind:1-3"
  next_node     | ",2"
  next_range    | ",45-6"
  name          | "mpol="
  colon         | ":"
  digit         | "9"
  dash          | "-"
  comma         | ","
  escaped_comma | `\054`
  escaped_digit | `\062`
  letter        | "x"
  space         | " "
  quote         | `"`
}

fn spelled(pieces: [Piece]) -> Text { pieces.map(piece => piece.text).join("") }

test "a column has the model's options, and so does its copy" (pieces: List<Piece>) {
  column = spelled(pieces)
  expect options_in(column) == modeled_options(column)
  expect options_in(column_of(options_in(column))) == modeled_options(column)
}

test "an option is written as the model writes it" (pieces: List<Piece>) {
  option = each("", "mpol=bind:0") + spelled(pieces)
  expect column_of([option, "ro"]) == "{modeled_word(option)},ro"
}

test "neighbors read back, and only a node after a policy is written in another way" {
  odd: List<Text> = ["mpol=bind:0", "mpol=a,b:0,2", "mpol=bind:0,", "2", "2-3", "2,3", "-", "ro"]
  options: List<Text> = [each(odd), each(odd), each(odd)]
  expect options_in(column_of(options)) == options

  for at, word in options.map(option => modeled_word(option)) {
    is_taken = at > 0 and is_policy(options[at - 1]) and is_node(options[at])
    expect column_of(options[..at + 1]).ends_with(if is_taken { `\062` + word[1..] } else { word })
  }
}
