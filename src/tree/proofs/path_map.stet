// All that's in a folder is sorted just after it, so climbing from a neighbor misses no folder.

part of path_map

// `found` is the last node before `end` that the path is in.
spec fn is_last_over(nodes: [Node], end: Int, path: [u8], found: Int?) -> Bool {
  end <= nodes.size
    and (if found is some(at) { 0 <= at < end and nodes[at].key.is_prefix_of(path) })
    and every later in (found else -1) + 1..end { not nodes[later].key.is_prefix_of(path) }
}

spec fn are_nodes(nodes: [Node]) -> Bool {
  every at, node in nodes {
    is_last_over(nodes, at, node.key, node.above) and every earlier in 0..at {
      nodes[earlier].key <= node.key
        and if nodes[earlier].key.is_prefix_of(node.key) {
          node.position <= nodes[earlier].position
        }
    }
  }
}

// Each node is a folder, and each folder that's done is in a node that's no later in the list.
spec fn stand_for(nodes: [Node], folders: [[u8]], done: [Int]) -> Bool {
  (every node in nodes { folders.get(node.position) == node.key }) and every position in done {
    0 <= position < folders.size and any node in nodes {
      node.position <= position and node.key.is_prefix_of(folders[position])
    }
  }
}

proof fn folders_sort_first(nodes: [Node], path: [u8]) {
  claim every node in nodes {
    if node.key.is_prefix_of(path) { node.key <= path }
  }
}

proof fn skips_no_folder(nodes: [Node], at: Int, path: [u8]) {
  require are_nodes(nodes), 0 <= at < nodes.size, nodes[at].key <= path
  claim every earlier in 0..at {
    if nodes[earlier].key.is_prefix_of(path) { nodes[earlier].key.is_prefix_of(nodes[at].key) }
  }
}

proof fn deepest_is_first(map: PathMap, folders: [[u8]], done: [Int], path: [u8]) {
  require stand_for(map.nodes, folders, done),
    every position in 0..folders.size { done.has(position) }
  claim map.first(path) == first_among(folders, path)

  folders_sort_first(map.nodes, path)

  if first_among(folders, path) is some(position) { prove done.has(position) }
}
