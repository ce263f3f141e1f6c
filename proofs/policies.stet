// What must never happen to a memory policy, said without the rule that finds one.

part of proved

// No option with a name can be hidden in a policy.
pub proof fn policies_take_in_no_name(word: [u8]) {
  claim every option in options.split(word) {
    if option.starts_with("mpol=") and option.cut(',').1 is some(taken) {
      every byte in taken { '0' <= byte <= '9' or byte == '-' or byte == ',' }
    }
  }

  prove every option in options.split(word) {
    if option.starts_with("mpol=") and option.cut(',').1 is some(taken) {
      every byte in taken { '0' <= byte <= '9' or byte == '-' or byte == ',' }
    }
  } by {
    prove option.parts('"')[0].starts_with("mpol=")
    prove option.parts(',')[1..] == (option.cut(',').1 else []).parts(',')
    policy.lists_are_plain(option.cut(',').1 else [])
  }
}

spec fn printed_range(first: u32, last: u32) -> [u8] {
  if first == last {
    signed_decimal(first)
  } else {
    signed_decimal(first) + "-" + signed_decimal(last)
  }
}

// Whatever ranges the kernel prints, an audit gets them all, and no option is made of one.
pub proof fn printed_policies_stay_whole(word: [u8], mode: [u8], ranges: [(u32, u32)]) {
  spec nodes = ranges.map(range => printed_range(range.0, range.1))
  spec printed = "mpol=" + mode + ":" + nodes.join(",")

  require ranges.size > 0, not mode.has(':'), not mode.has(','), not mode.has('"')
  require word == "rw," + printed + ",noswap"

  claim options.split(word) == ["rw", printed, "noswap"]

  prove every range in ranges { is_node(printed_range(range.0, range.1)) }
  pieces.splits_back(nodes, ',')
  policy.lists_are_plain(nodes.join(","))
  options.mode_and_nodes_read_as_policy("mpol=" + mode, nodes.join(","))
  expected: [[u8]] = ["rw", printed, "noswap"]
  prove word == pieces.joined(expected, ',')
  options.joining_is_split(expected)
  options.splits_in_one_way(word, options.split(word), expected)
}
