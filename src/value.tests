import ./problem { Range }

fn read<V: Value>(word: [u8]) -> V { V.from_word(word) }

fn reads_back<V: Value + Equal>(value: V) -> Bool { V.from_word(value.to_word()) == value }

fn keeps_to_limits<N: Value + Integer>() -> Bool {
  Range { low, high } = N.limits
  expect N.from_word("{low}").widened() == low and N.from_word("{high}").widened() == high
  expect N.from_word("{low - 1}") fails :out_of_range(range) and range == N.limits
  expect N.from_word("{high + 1}") fails :out_of_range(range) and range == N.limits
  true
}

expect keeps_to_limits<u8>()
  and keeps_to_limits<u16>()
  and keeps_to_limits<u32>()
  and keeps_to_limits<u64>()

expect keeps_to_limits<i8>()
  and keeps_to_limits<i16>()
  and keeps_to_limits<i32>()
  and keeps_to_limits<Int>()

expect read<u8>("256") fails :out_of_range(Range { low: 0, high: 255 })
expect read<u64>("9".repeat(100)) fails :out_of_range(_)
expect read<u8>("+007") == 7
expect read<u8>(each("", "-", "+", "--1", "1x", "0x1", "1.0", `\061`)) fails :not_a_number

expect read<Text>(`/caf\303\251`) == "/café"
expect read<Text>(`/caf\351`) fails :not_utf8
expect read<List<u8>>(`\351`) == [0xe9]

test "only a dash that stands alone is escaped" {
  expect Text.to_word("-") == `\055`.bytes
  expect Text.to_word("--") == "--".bytes
}

test "every value reads back" (int: Int, small: i8, large: u64, text: Text, bytes: List<u8>) {
  expect reads_back(int) and reads_back(small) and reads_back(large)
  expect reads_back(text) and reads_back(bytes)
}
