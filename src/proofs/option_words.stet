// An option's word is a policy just if the option is, and is never taken into the one before it.

part of options

pub proof fn options_are_a_word<T: MountOption>(items: [T]) {
  spec word = word_of(items)

  claim is_word(word) and not word.has('"') and is_split(word, option_words(items))
  claim are_unescaped(items, option_words(items)) and can_stand_last(word)

  prove every at in 0..items.size {
    spells_option(option_words(items)[at], items[at].to_bytes(), option_before(items, at))
  } by {
    option_is_spelled(items[at].to_bytes(), option_before(items, at))
  }

  joining_is_split(option_words(items))
  pieces.padded_joining_adds_only_separators(option_words(items), ',', ' ')
  pieces.padded_joining_adds_only_separators(option_words(items), ',', '\t')
  pieces.padded_joining_adds_only_separators(option_words(items), ',', '\n')
  pieces.padded_joining_adds_only_separators(option_words(items), ',', '\r')
}

spec fn spells_option(word: [u8], option: [u8], previous: [u8]) -> Bool {
  is_word(word)
    and not word.has('"')
    and not word.has('\r')
    and octal.unescaped(word) == option
    and reads_as_policy(word) == is_policy(option)
    and (not word.has(',') or is_policy(option))
    and not (is_node(word) and is_policy(previous))
}

proof fn option_is_spelled(option: [u8], previous: [u8]) {
  claim spells_option(word_of_option(option, previous), option, previous)

  // There's a lemma for each way that `word_of_option` spells an option.
  if is_policy(option) {
    policy_is_spelled(option, previous)
  } else if is_node(option) and is_policy(previous) {
    node_is_spelled(option, previous)
  } else {
    other_is_spelled(option, previous)
  }
}

proof fn policy_is_spelled(option: [u8], previous: [u8]) {
  require is_policy(option)

  spec colon = option.find_or_end(':')
  spec mode = octal.escaped(option[..colon], reserved_in_option)

  claim spells_option(mode + option[colon..], option, previous)

  nodes = option[colon + 1..]
  octal.escaping_joins("mpol=", option[5..colon], reserved_in_option)

  // Escaping leaves `mpol=` as it is, so the word still begins as a policy does.
  octal.plain_is_escaped("mpol=", reserved_in_option)
  prove option[..colon] == "mpol=" + option[5..colon]
  octal.keeps_byte(option[..colon], reserved_in_option, ':')
  prove mode + option[colon..] == mode + [':'] + nodes
  mode_and_nodes_read_as_policy(mode, nodes)
  policy.lists_are_plain(nodes)
  octal.plain_is_unescaped(option[colon..])
  octal.reads_back_before(option[..colon], reserved_in_option, option[colon..])
}

proof fn node_is_spelled(option: [u8], previous: [u8]) {
  require is_node(option)
  claim spells_option(octal.escaped(option[..1], option[..1]) + option[1..], option, previous)

  octal.plain_is_unescaped(option[1..])
}

proof fn other_is_spelled(option: [u8], previous: [u8]) {
  require not is_policy(option), not (is_node(option) and is_policy(previous))

  spec word = word_of_bytes(option, reserved_in_option)

  claim spells_option(word, option, previous)

  if is_node(word) { octal.plain_is_unescaped(word) }
  if is_policy(word) {
    escaping_makes_no_policy(option, if option == "-" { "-" } else { reserved_in_option })
  }
}

proof fn escaping_makes_no_policy(option: [u8], reserved: [u8]) {
  require not reserved.has(':'), is_policy(octal.escaped(option, reserved))
  claim is_policy(option)

  word = octal.escaped(option, reserved)
  octal.keeps_byte(option, reserved, ':')
  colon = option.find_or_end(':')
  (mode, nodes) = (option[..colon], option[colon + 1..])
  prove option == mode + [':'] + nodes
  octal.escaping_joins(mode + [':'], nodes, reserved)
  prove word == octal.escaped(mode, reserved) + [':'] + octal.escaped(nodes, reserved)
  octal.keeps_byte(mode, reserved, ':')
  prove word.cut(':').1 == octal.escaped(nodes, reserved)
  policy.lists_are_plain(octal.escaped(nodes, reserved))
  octal.plain_is_unescaped(octal.escaped(nodes, reserved))
  octal.escaping_reads_back(nodes, reserved)
  prove word == "mpol=" + word[5..]
  octal.plain_start_is_unescaped("mpol=", word[5..])
}

proof fn writing_makes_a_copy<T: MountOption>(items: [T], word: [u8], words: [[u8]]) {
  require is_split(word, words), are_unescaped(items, words)
  claim is_copy_of(word_of(items), word)

  options_are_a_word(items)
  copies = option_words(items)
  prove are_alike(Splits { copies, words }, pieces.joined(copies, ','), word)
}
