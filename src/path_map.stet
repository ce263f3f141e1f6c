// Keeps a value for each of some folders. A call takes time in proportion to its path alone.

// It's a trie. Node 0 is `/`, and `below` leads from a node and a name to another node.
pub type PathMap { below: Map<(Int, List<u8>), Int>, values: List<Int?> }

pub fn PathMap.new() -> PathMap { PathMap { below: Map(), values: [none] } }

pub fn PathMap.put(edit self, folder: [List<u8>], value: Int) {
  var node = 0
  for name in folder {
    node = @below.get_or_insert((node, name), @values.size)
    if node == @values.size { @values.push(none) }
  }

  @values[node] = value
}

// Returns the value of the deepest folder that's the path or is above it.
pub fn PathMap.nearest(self, path: [List<u8>]) -> Int? {
  var node = 0, found = @values[0]
  for name in path {
    node = @below.get((node, name)) else break
    found = @values[node] else found
  }

  found
}
