import random

import ../test/models { plain_split }
import ../test/samples { Letter, spell }

// A mistake would show at a start, or at a key that's just to one side of it.
fn expect_plain_splits(prefixes: [List<u8>]) {
  starts = ranges.divide(prefixes, ranges.max_count)
  finder = Finder(starts)
  for start in starts.filter(start => start.size > 1) + [[0], [0xff]] {
    (front, last) = (start[..start.size - 1], start[start.size - 1])
    below = front + [last -% 1] + List.filled(9, u8(0xff))
    for key in [copy start, start + [0], start + start, copy front, below] {
      var found = List<Size>()
      finder.split(key, range => found.push(range))
      expect found == plain_split(starts, key)
    }
  }
}

test "keys are split as by a plain search" (
  stem: List<Letter>,
  branches: List<(u8, List<Letter>)>,
) {
  // Branches from one stem share long prefixes, and so reach the lower nodes.
  expect_plain_splits(branches.first_items(12)
    .map(((cut, letters)) => { spell(stem.first_items(cut % 24) + letters.first_items(9)) }))
}

test "starts of every size, made of the padding or of the last byte" {
  for byte in [u8(0), 'a', 0xff] {
    for size in 2..24 { expect_plain_splits([List.filled(size, byte)]) }
    expect_plain_splits(List.filled_by(24, size => List.filled(size, byte)))
    expect_plain_splits([List.filled(ranges.max_start_size, byte)])
  }
}

test "nodes of every size around the window's" {
  var rng = random.new(1)
  for stem in ["ab", "abcdefg", "abcdefghijklmn"] {
    for count in 1..3 * window {
      expect_plain_splits(List.filled_by(count, _ => stem.bytes + rng.bytes(rng.between(1, 9))))
    }
  }
}
