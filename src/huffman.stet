// Chooses the prefix codes of DEFLATE (RFC 1951).

pub const max_code_size = 13

// The bits are in the order that they're written, lowest first.
pub data Code { bits: u32, size: CodeSize }

type CodeSize = u32 where it <= 32

pub fn Code.then(self, next: Code) -> Code {
  Code { bits: @bits | (next.bits << @size), size: @size + next.size }
}

// Gives every symbol a code, even one that wasn't counted, and common symbols the shortest.
pub fn codes_for(counts: [Int]) -> List<Code> {
  require 2 <= counts.size <= 1 << max_code_size

  // Treating rare symbols as commoner than they are makes the tree shallower.
  var least = (counts.sum() >> max_code_size) + 1
  loop {
    sizes = depths(counts.map(count => max(count, least)))
    if sizes.all(size => size <= max_code_size) { return canonical(sizes) }
    least += least.ceil_div(2)
  }
}

// Returns each symbol's depth in a Huffman tree. The leaves are sorted and the joined nodes are
// made in order of weight, so the lightest node is at the front of one or the other.
fn depths(weights: [Int]) -> List<Int> {
  leaves = weights.size
  var symbols = List.filled_by(leaves, symbol => symbol)
  symbols.sort_by_int(symbol => weights[symbol])

  var nodes = symbols.map(symbol => weights[symbol]), parents = List.filled(2 * leaves - 1, 0)
  var next_leaf = 0, next_joined = leaves
  while nodes.size < parents.size {
    var weight = 0
    for _ in 0..2 {
      is_leaf =
        next_leaf < leaves and (next_joined == nodes.size or nodes[next_leaf] <= nodes[next_joined])
      edit lightest = if is_leaf { next_leaf } else { next_joined }
      weight += nodes[lightest]
      parents[lightest] = nodes.size
      lightest += 1
    }

    nodes.push(weight)
  }

  var node_depths = List.filled(nodes.size, 0), found = List.filled(leaves, 0)
  for node in reverse 0..nodes.size - 1 { node_depths[node] = node_depths[parents[node]] + 1 }
  for leaf, symbol in symbols { found[symbol] = node_depths[leaf] }
  found
}

// Section 3.2.2: codes count up in the order of their sizes, and then of their symbols.
fn canonical(sizes: [Int]) -> List<Code> {
  var next = [0; max_code_size + 1]
  for size in sizes {
    for longer in size + 1..=max_code_size { next[longer] += 1 << (longer - size) }
  }

  var codes = List<Code>()
  for size in sizes {
    codes.push(Code { bits: u32(next[size]).reverse_bits() >> (32 - size), size: u32(size) })
    next[size] += 1
  }

  codes
}
