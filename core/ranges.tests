import ../test/samples { Letter, all_keys, keys_of, spell }

test "where a prefix's keys end" {
  expect prefix_end("cat") == copy "cau".bytes
  expect prefix_end([1, 0xff, 0xff]) == [2]
  expect prefix_end([0xff, 0xff]) is none
  expect prefix_end([]) is none
}

test "the keys from a prefix up to its end are those that start with it" {
  keys = all_keys(3)
  for prefix in keys {
    end = prefix_end(prefix)
    for key in keys {
      is_before_end = if end is some(limit) { key < limit } else { true }
      expect (prefix <= key and is_before_end) == key.starts_with(prefix)
    }
  }
}

test "what a range shares" {
  expect shared_size("cat", "cau".bytes) == 3
  expect shared_size("cat", "cb".bytes) == 2
  expect shared_size("cat", "cba".bytes) == 1
  expect shared_size("cat", "cats".bytes) == 3
  expect shared_size("cat", "cow".bytes) == 1
  expect shared_size([1, 0xff, 0xff, 7], [2]) == 3
  expect shared_size([0xff, 0xff, 7], none) == 2
}

test "every key of a range has its prefix" (words: List<List<Letter>>) {
  starts = divide(words.map(word => spell(word.first_items(3))), 1000)
  for key in all_keys(3)[1..] {
    prefix = prefix_of(starts, starts.partition_point(start => start <= key) - 1)
    expect not prefix.is_empty() and key.starts_with(prefix)
  }
}

test "a prefix gets ranges of its own" {
  starts = divide(keys_of(["cat", "cats"]), 1000)
  first = starts.find(copy "c".bytes) else panic("every byte starts a range")
  expect starts[first..first + 6] == keys_of(["c", "cat", "cats", "catt", "cau", "d"])
  for i, prefix in ["c", "cat", "cats", "cat", "c"] {
    expect prefix_of(starts, first + i) == prefix.bytes
  }
}

test "a prefix that doesn't fit is left out, and a later one may still fit" {
  starts = divide(keys_of(["aa", "xy", "ab"]), min_count + 3)
  expect starts.filter(start => start.size > 1) == keys_of(["aa", "ab", "ac"])
}
