// A memory policy, whose list of nodes tmpfs prints with bare commas, as in `mpol=bind:0,2-3`.

spec fn is_number(bytes: [u8]) -> Bool {
  bytes.size > 0 and every byte in bytes { '0' <= byte <= '9' }
}

// A node is a number, or two that are joined by one dash.
pub spec fn is_node(bytes: [u8]) -> Bool {
  claim if result {
    bytes.size > 0 and bytes[0] != '-' and every byte in bytes { '0' <= byte <= '9' or byte == '-' }
  }

  (first, rest) = bytes.cut('-')
  is_number(first) and if rest is some(last) { is_number(last) }
}

// This is asked of an option's own bytes, to decide how it's written. Anything may stand before the
// colon, even a comma, since writing will escape that part.
pub spec fn is_policy(option: [u8]) -> Bool {
  option.starts_with("mpol=")
    and option.cut(':').1 is some(nodes)
    and every node in nodes.parts(',') { is_node(node) }
}

// This is asked of bytes as they stand in a column, escapes and all, where a comma before the colon
// would end the option. So `mpol=a,b:0` is a policy, but only `mpol=a\054b:0` reads as one.
pub spec fn reads_as_policy(word: [u8]) -> Bool {
  parts = word.parts(',')
  is_policy(parts[0]) and every part in parts[1..] { is_node(part) }
}

pub fn matches_node(bytes: [u8]) -> Bool {
  claim result == is_node(bytes)

  dash = bytes.find('-') else return is_digits(bytes)
  is_digits(bytes[..dash]) and is_digits(bytes[dash + 1..])
}

fn is_digits(bytes: [u8]) -> Bool { not bytes.is_empty() and bytes.all(byte => byte.is_digit()) }

pub fn matches(option: [u8]) -> Bool {
  claim result == is_policy(option)

  if not option.starts_with("mpol=") { return false }
  colon = option.find(':') else return false
  option[colon + 1..].split(',').all(node => matches_node(node))
}

pub proof fn lists_are_plain(nodes: [u8]) {
  require every node in nodes.parts(',') { is_node(node) }
  claim every byte in nodes { '0' <= byte <= '9' or byte == '-' or byte == ',' }

  if nodes.cut(',').1 is some(rest) { lists_are_plain(rest) }
}
