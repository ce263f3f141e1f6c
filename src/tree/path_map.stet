// Finds the first of a list of folders that a path is in, by a binary search. Folders and paths are
// given by their keys.

import ./positions { positions_in }

part proofs/path_map

// `above` is the last of the earlier nodes that this one is in.
data Node { key: List<u8>, position: Int, above: Int? }

// The nodes are sorted by key. A folder has none if it's in one that's earlier in the list, so the
// deepest node that a path is in is also the first.
pub type PathMap { nodes: List<Node> }
  claim are_nodes(@nodes)

pub spec fn PathMap.first(self, path: [u8]) -> Int? {
  @nodes[try @nodes.find_last_where(node => node.key.is_prefix_of(path))].position
}

pub spec fn first_among(folders: [[u8]], path: [u8]) -> Int? {
  folders.find_where(folder => folder.is_prefix_of(path))
}

pub fn PathMap.new(folders: [[u8]]) -> PathMap {
  claim every path: [u8] { result.first(path) == first_among(folders, path) }

  var nodes = List<Node>()
  positions = by_key(folders)
  for done, position in positions {
    invariant are_nodes(nodes) and stand_for(nodes, folders, positions[..done])

    key = folders[position]
    above = climb(nodes, nodes.size, key)
    if above is some(at) and nodes[at].position < position { continue }
    nodes.push(Node { key, position, above })
  }

  map = PathMap { nodes }
  prove every path: [u8] { map.first(path) == first_among(folders, path) } by {
    deepest_is_first(map, folders, positions, path)
  }

  map
}

fn by_key(folders: [[u8]]) -> List<Int> {
  claim every position in result { 0 <= position < folders.size }
  claim every position in 0..folders.size { result.has(position) }
  claim every later in 0..result.size {
    every earlier in 0..later { folders[result[earlier]] <= folders[result[later]] }
  }

  positions_in(folders.size).sorted_by(position => folders[position])
}

pub fn PathMap.find(self, path: [u8]) -> Int? {
  claim result == @first(path)

  end = @nodes.partition_point(node => node.key <= path)
  @nodes[try climb(@nodes, end, path)].position
}

// Returns the last node that the path is in. Those before `end` are the ones not sorted after it.
fn climb(nodes: [Node], end: Int, path: [u8]) -> Int? {
  proved require are_nodes(nodes) and 0 <= end <= nodes.size
  proved require every at in 0..nodes.size { (nodes[at].key <= path) == (at < end) }
  claim is_last_over(nodes, nodes.size, path, result)

  var at = end - 1
  while at >= 0 and not path.starts_with(nodes[at].key) {
    decreases at + 1

    // An earlier node that the path is in has this one in it too, so `above` passes over none.
    proof skips_no_folder(nodes, at, path)
    at = nodes[at].above else -1
  }

  if at < 0 { none } else { at }
}
