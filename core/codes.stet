// Alphabetic prefix codes: no code is a prefix of another, and they sort as their symbols do.

pub const max_length = 32

pub type Length = u8 where 1 <= it <= max_length

// Returns the lengths of the codes that make sum(weight * length) smallest. If that would take a
// code of more than max_length bits, the weights are evened out until it doesn't.
pub fn lengths_for(weights: [Size]) -> List<Length> {
  require 2 <= weights.size <= 1 << (max_length - 1)

  var evened = copy weights
  loop {
    depths = best_depths(evened)
    if depths.all(depth => depth <= max_length) { return depths.map(depth => u8(depth)) }

    // At worst they all become 2, and the tree is then balanced.
    for edit weight in evened { weight = weight / 2 + 1 }
  }
}

// The code that has the length at `i`, if each code comes as soon as it can after the last.
pub spec fn code_at(lengths: [Length], i: Int) -> Int {
  opaque

  decreases i

  claim result >= 0

  if 0 < i <= lengths.size {
    code_at(lengths, i - 1) + (1 << (32 - Int(lengths[i - 1])))
  } else {
    0
  }
}

// Whether these are the depths of a binary tree's leaves, from left to right.
pub spec fn is_tree(lengths: [Length]) -> Bool {
  opaque

  code_at(lengths, lengths.size) == 1 << 32
    and every i in 0..lengths.size { code_at(lengths, i) % (1 << (32 - Int(lengths[i]))) == 0 }
}

pub proof fn codes_ascend(lengths: [Length], i: Int, j: Int) {
  require 0 <= i < j <= lengths.size
  decreases j

  claim code_at(lengths, i) + (1 << (32 - Int(lengths[i]))) <= code_at(lengths, j)

  if i < j - 1 { codes_ascend(lengths, i, j - 1) }
}

// Returns the codes that have these lengths, each in the high bits of its number. It's none unless
// they're the depths of a binary tree's leaves, from left to right.
pub fn assign(lengths: [Length]) -> List<u32>? {
  claim (result is not none) == is_tree(lengths)
  claim if result is some(bits) {
    bits.size == lengths.size and every i in 0..bits.size { bits[i] == code_at(lengths, i) }
  }

  var codes = List<u32>(), next = 0
  for i, length in lengths {
    invariant next == code_at(lengths, i) and codes.size == i
    invariant every j in 0..i { code_at(lengths, j) % (1 << (32 - Int(lengths[j]))) == 0 }

    proof codes_ascend(lengths, i, lengths.size)
    width = span(length)
    if next % width != 0 or next + width > 1 << max_length { return none }
    codes.push(u32(next))
    next += width
  }

  if next == 1 << max_length { codes } else { none }
}

// Returns how many 32-bit numbers start with a given code of this length.
fn span(length: Length) -> Int { 1 << (max_length - Int(length)) }

data Subtree { weight: Int, node: Size }

// Returns the depth of each leaf in the best alphabetic tree, by the Garsia-Wachs algorithm. That
// builds a tree whose leaves are out of order, but have the right depths.
fn best_depths(weights: [Size]) -> List<Int> {
  // The row of subtrees is `passed`, and then `ahead` backward. In `passed`, each is heavier than
  // the one two places on, so it's short: its size is at most twice the root of the total weight.
  var passed = List<Subtree>(), ahead = List<Subtree>()
  for node, weight in reverse weights { ahead.push(Subtree { weight, node }) }

  var parents = List.filled(2 * weights.size - 1, 0)
  for parent in weights.size..parents.size {
    while ahead.last() is some(next) {
      if passed.size >= 2 and passed[passed.size - 2].weight <= next.weight { break }
      passed.push(ahead.remove(ahead.size - 1))
    }

    right = passed.remove(passed.size - 1)
    left = passed.remove(passed.size - 1)
    parents[left.node] = parent
    parents[right.node] = parent

    // The joined subtree moves left, past all that are lighter.
    weight = left.weight + right.weight
    while passed.last() is some(before) and before.weight < weight {
      ahead.push(passed.remove(passed.size - 1))
    }

    ahead.push(Subtree { weight, node: parent })
  }

  // A parent is made after its children, so the root is last.
  var depths = List.filled(parents.size, 0)
  for node in reverse 0..parents.size - 1 { depths[node] = depths[parents[node]] + 1 }
  depths.truncate(weights.size)
  depths
}
