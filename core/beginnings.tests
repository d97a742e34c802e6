import ../test/models { plain_beginnings }
import ../test/samples { Letter, keys_of, spell, views }

fn counts_in(keys: [List<u8>]) -> List<(List<u8>, Int)> {
  of(views(keys)).map(beginning => (copy beginning.bytes(), Int(beginning.count))).sorted()
}

test "a beginning goes as far as its keys agree" {
  keys = keys_of(["t/b-long-name/2", "t/a-long-name/1", "t/short/1", "t/a-long-name/", "t/short/2"])
  expect counts_in(keys) == [(copy "t/a-long-name/".bytes, 2)]
}

test "a key that's only repeated isn't a beginning" {
  key = copy "a-long-name".bytes
  expect counts_in([]).is_empty() and counts_in([key, key, key]).is_empty()
  expect counts_in([key, key + [0], key]) == [(key, 3)]
}

test "a beginning is no longer than a prefix can be" {
  key = List.filled(300, u8('a'))
  expect counts_in([key + [1], key + [2]]) == [(copy key[..255], 2)]
}

test "the beginnings match a plain search" (words: List<List<Letter>>) {
  // Letters are repeated, so that runs are often about as long as they have to be.
  keys = words.first_items(20).map(word => {
    spell(word.first_items(4)).flat_map(byte => List.filled(Int(byte) % 3 * 4 + 1, byte))
  })

  found = of(views(keys)).sorted_by(beginning => beginning.bytes())
  expect found == plain_beginnings(keys)
}
