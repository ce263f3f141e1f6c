// Returns each position in a list of this size, in order.
pub fn positions_in(size: Size) -> List<Int> {
  claim result == range_list(0, size)

  List.filled_by(size, at => at)
}
