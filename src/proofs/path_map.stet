// Each node of the trie has one path, so a change at one folder leaves the others alone.

part of path_map

spec fn is_trie(below: Edges, folders: [[[u8]]]) -> Bool {
  folders.size > 0 and folders[0].size == 0 and every edge, node in below {
    0 <= edge.0 < folders.size
      and 0 < node < folders.size
      and folders[node] == folders[edge.0] + [edge.1]
  }
}

spec fn node_at(below: Edges, path: [[u8]]) -> Int? {
  name = path.last() else return 0
  below.get((try node_at(below, path[..path.size - 1]), name))
}

spec fn PathMap.value_at(self, path: [[u8]]) -> Int? { try @values.get(try node_at(@below, path)) }

proof fn node_is_its_path(below: Edges, folders: [[[u8]]], path: [[u8]]) {
  require is_trie(below, folders)
  claim if node_at(below, path) is some(node) { 0 <= node < folders.size and folders[node] == path }

  if path.size > 0 { node_is_its_path(below, folders, path[..path.size - 1]) }
}

proof fn adds_one_node(
  before: Edges,
  after: Edges,
  folders: [[[u8]]],
  folder: [[u8]],
  name: List<u8>,
  node: Int,
  path: [[u8]],
) {
  require is_trie(before, folders), node_at(before, folder) == node, not before.has((node, name))
  require after.get((node, name)) == folders.size
  require every edge: (Int, List<u8>) {
    edge == (node, name) or after.get(edge) == before.get(edge)
  }

  claim node_at(after, path)
    == if path == folder + [name] { some(folders.size) } else { node_at(before, path) }

  node_is_its_path(before, folders, folder)
  if path.last() is some(last) {
    above = path[..path.size - 1]
    adds_one_node(before, after, folders, folder, name, node, above)
  }
}

spec fn is_set(before: PathMap, after: PathMap, folder: [[u8]], value: Int, path: [[u8]]) -> Bool {
  after.value_at(path) == if path == folder { some(value) } else { before.value_at(path) }
}

spec fn has_one_more(before: PathMap, after: PathMap, folder: [[u8]], value: Int) -> Bool {
  every path: [[u8]] { is_set(before, after, folder, value, path) }
}

proof fn fills_gaps(before: PathMap, after: PathMap, folder: [[u8]], value: Int) {
  require has_one_more(before, after, folder, value)
  claim if before.deepest(folder) is none { is_filled(before, after, folder, value) }

  if before.deepest(folder) is none {
    prove every path: [[u8]] {
      after.deepest(path)
        == (before.deepest(path) else if folder.is_prefix_of(path) { some(value) } else { none })
    } by {
      fills_gap(before, after, folder, value, path)
    }
  }
}

proof fn fills_gap(before: PathMap, after: PathMap, folder: [[u8]], value: Int, path: [[u8]]) {
  require before.deepest(folder) is none
  require every size in 0..=path.size { is_set(before, after, folder, value, path[..size]) }
  claim after.deepest(path)
    == (before.deepest(path) else if folder.is_prefix_of(path) { some(value) } else { none })

  prove is_set(before, after, folder, value, path[..path.size])

  if path.size > 0 {
    above = path[..path.size - 1]
    fills_gap(before, after, folder, value, above)
  }
}

proof fn ends_at_a_gap(map: PathMap, path: [[u8]], at: Int) {
  require 0 <= at < path.size, node_at(map.below, path[..at + 1]) is none
  claim node_at(map.below, path) is none and map.deepest(path) == map.deepest(path[..at])

  if at + 1 < path.size { ends_at_a_gap(map, path[..path.size - 1], at) }
}
