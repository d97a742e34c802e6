import ./samples { keys_of }

fn plan_for(keys: [List<u8>], budget: Int) -> Plan { plan(keys.map(key => key[..]), budget) }

fn Plan.prefixes(self) -> List<List<u8>> {
  List.filled_by(@starts.size, range => copy ranges.prefix_of(@starts, range))
}

fn Plan.length_for(self, key: [u8]) -> Length { @lengths[@starts.count(start => start <= key)] }

test "a long prefix is learned whole, and the steps toward it are dropped" {
  keys = List.filled_by(50, i => "/usr/share/documents/".bytes + [u8(200 + i)])
  learned = plan_for(keys, 4096).prefixes().filter(prefix => prefix.size > 1)
  expect learned == keys_of(["/usr/share/documents/"])
}

test "busier ranges get shorter codes" {
  trained = plan_for(keys_of(["m"]).repeat(1000) + keys_of(["d"]).repeat(30), 256)
  expect trained.length_for("m") <= 2
  expect trained.length_for("m") < trained.length_for("d") < trained.length_for("\t")
}

test "a small budget goes to the prefix that saves most" {
  keys = keys_of(["ab"]).repeat(5) + keys_of(["xy"]).repeat(50) + keys_of(["mn"]).repeat(9)
  expect plan_for(keys, 258).prefixes().filter(prefix => prefix.size > 1) == keys_of(["xy"])
}

test "the budget is kept, and used" {
  keys = List.filled_by(200, i => copy "user:{i * 7919 % 1000}:{i % 13}:name".bytes)
  for budget in [256, 257, 258, 259, 300] {
    expect budget - 1 <= plan_for(keys, budget).starts.size <= budget
  }
}

test "nothing is learned from no keys, empty keys or chance" {
  for keys in [keys_of([]), keys_of(["", ""]), keys_of(["abcdefg"])] {
    expect plan_for(keys, 4096).starts.size == 256
  }
}

test "a very long key gives prefixes that fit" {
  for byte in [u8(0), 'a', 0xff] {
    starts = plan_for([List.filled(3000, byte)], 4096).starts
    expect starts.any(start => start.size >= 128)
    expect starts.all(start => start.size <= ranges.max_start_size)
  }
}
