// Words that are joined by commas split back into just those words.

part of options

spec fn parts_of(options: [[u8]]) -> [[u8]] { options.flat_map(option => option.parts(',')) }

pub spec fn can_be_joined(options: [[u8]]) -> Bool {
  has_whole_policies(options) and every option in options {
    not option.has('"') and (not option.has(',') or reads_as_policy(option))
  }
}

pub proof fn joining_is_split(options: [[u8]]) {
  require can_be_joined(options)
  claim is_split(pieces.joined(options, ','), options)

  if options.last() is some(last) {
    joining_keeps_parts(options)
    prove last.size == 0 or last.parts(',')[last.parts(',').size - 1].size > 0
  }
}

proof fn joining_keeps_parts(options: [[u8]]) {
  require options.size > 0
  claim options.join(",").parts(',') == parts_of(options)

  if options.size > 1 { joining_keeps_parts(options[..options.size - 1]) }
}

// With no quotes there are no labels, and then `is_split` leaves no choice.
pub proof fn splits_in_one_way(word: [u8], some_split: [[u8]], other: [[u8]]) {
  require not word.has('"'), is_split(word, some_split), is_split(word, other)
  claim some_split == other

  // Neither has a label, so each is decided by its parts.
  has_no_label(word, some_split)
  has_no_label(word, other)
  parts_decide(some_split, other)
}

proof fn has_no_label(word: [u8], options: [[u8]]) {
  require not word.has('"'), is_split(word, options)
  claim can_be_joined(options)

  if options.size > 0 {
    pieces.splitting_adds_no_byte(word, ',', '"')
    joining_keeps_parts(options)
    pieces.joining_adds_only_separators(parts_of(options), ',', '"')
    prove every at in 0..options.size { not options[at].has('"') } by {
      joining_keeps_quote(options, at)
    }
  }
}

proof fn joining_keeps_quote(options: [[u8]], at: Int) {
  require 0 <= at < options.size
  claim if options[at].has('"') { options.join(",").has('"') }

  if at < options.size - 1 { joining_keeps_quote(options[..options.size - 1], at) }
}

proof fn parts_decide(options: [[u8]], others: [[u8]]) {
  require can_be_joined(options), can_be_joined(others), parts_of(options) == parts_of(others)
  claim options == others

  if options.size > 0 { begins_with_first(options) }
  if others.size > 0 { begins_with_first(others) }
  if options.size > 0 and others.size > 0 {
    first_is_longest(options, others)
    first_is_longest(others, options)
    prove options[0].parts(',') == others[0].parts(',')
    parts_rejoin(options[0], options[0].parts(','), ",")
    parts_decide(options[1..], others[1..])
  }
}

proof fn first_is_longest(options: [[u8]], others: [[u8]]) {
  require can_be_joined(options), can_be_joined(others), parts_of(options) == parts_of(others)
  require options.size > 0, others.size > 0
  claim options[0].parts(',').size >= others[0].parts(',').size

  begins_with_first(others)
  count = options[0].parts(',').size
  if count < others[0].parts(',').size {
    // Then the shorter one would be a policy with a node just after it.
    prove reads_as_policy(options[0])
    prove options[1].parts(',')[0] == others[0].parts(',')[count]
  }
}

proof fn begins_with_first(options: [[u8]]) {
  require options.size > 0
  claim parts_of(options) == options[0].parts(',') + parts_of(options[1..])
}

pub proof fn mode_and_nodes_read_as_policy(mode: [u8], nodes: [u8]) {
  require mode.starts_with("mpol="), not mode.has(':'), not mode.has(',')
  require every node in nodes.parts(',') { is_node(node) }
  claim reads_as_policy(mode + [':'] + nodes)

  (first, _) = nodes.cut(',')
  prove (mode + [':'] + nodes).parts(',') == [mode + [':'] + first] + nodes.parts(',')[1..]
}
