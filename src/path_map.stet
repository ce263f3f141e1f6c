// Keeps a value for each of some folders. A call takes time in proportion to its path alone.

part proofs/path_map

type Edges = Map<(Int, List<u8>), Int>

// It's a trie. Node 0 is `/`, and `below` leads from a node and a name to another node.
pub type PathMap {
  below: Edges,
  values: List<Int?>,
  folders: ProofOnly<List<List<List<u8>>>>,  // This has each node's path.
}
  claim @values.size == @folders.size and is_trie(@below, @folders)

// The value of the deepest folder that's the path or is above it.
pub spec fn PathMap.deepest(self, path: [[u8]]) -> Int? {
  @value_at(path) else if path.size == 0 { none } else { @deepest(path[..path.size - 1]) }
}

// The value has gone to just those paths, on or below the folder, that had none.
pub spec fn is_filled(before: PathMap, after: PathMap, folder: [[u8]], value: Int) -> Bool {
  every path: [[u8]] {
    after.deepest(path)
      == (before.deepest(path) else if folder.is_prefix_of(path) { some(value) } else { none })
  }
}

pub fn PathMap.new() -> PathMap {
  claim every path: [[u8]] { result.deepest(path) is none }

  PathMap { below: Map(), values: [none], folders: proof_only([[]]) }
}

pub fn PathMap.put(edit self, folder: [List<u8>], value: Int) {
  claim if (old self).deepest(folder) is none { is_filled(old self, self, folder, value) }

  var node = 0
  for at, name in folder {
    invariant every path: [[u8]] { @value_at(path) == (old self).value_at(path) }

    node = @node_below(node, name, proof_only(folder[..at]))
  }

  proof node_is_its_path(@below, @folders, folder)
  @values[node] = value
  proof fills_gaps(old self, self, folder, value)
}

// Adds the node if it's new.
fn PathMap.node_below(
  edit self,
  node: Int,
  name: List<u8>,
  folder: ProofOnly<List<List<u8>>>,
) -> Int {
  proved require node_at(@below, folder) == node
  claim node_at(@below, folder + [name]) == result
  claim every path: [[u8]] { @value_at(path) == (old self).value_at(path) }

  if @below.get((node, name)) is some(found) { return found }

  proof node_is_its_path(@below, @folders, folder)
  added = @values.size
  @below[(node, name)] = added
  @values.push(none)
  @folders = proof_only(@folders + [folder + [name]])
  prove every path: [[u8]] {
    node_at(@below, path)
      == if path == folder + [name] { some(added) } else { node_at(old @below, path) }
  } by {
    adds_one_node(old @below, @below, old @folders, folder, name, node, path)
  }

  prove every path: [[u8]] { @value_at(path) == (old self).value_at(path) } by {
    node_is_its_path(old @below, old @folders, path)
  }

  added
}

pub fn PathMap.nearest(self, path: [List<u8>]) -> Int? {
  claim result == @deepest(path)

  var node = 0, found = @values[0]
  for at, name in path {
    invariant node_at(@below, path[..at]) == node and found == @deepest(path[..at])

    node = @below.get((node, name)) else {
      proof ends_at_a_gap(self, path, at)
      break
    }

    found = @values[node] else found
  }

  found
}
