// A small ordered index that holds only encoded keys, and decodes just the ones that it prints.

import sortkeys { Span, Table }

type Index { table: Table, rows: List<Row> }
data Row { key: List<u8>, price: Int }

// Returns the position of the first row whose key isn't below this one.
fn Index.seek(self, encoded: [u8]) -> Int { @rows.partition_point(row => row.key < encoded) }

fn Index.insert(edit self, key: Str, price: Int) {
  encoded = @table.encode(key)
  @rows.insert(@seek(encoded), Row { key: encoded, price })
}

fn Index.get(self, key: Str) -> Int? {
  encoded = @table.encode(key)
  row = try @rows.get(@seek(encoded))
  if row.key == encoded { row.price } else { none }
}

fn Index.print(self, title: Str, span: Span) {
  Console.print(title)
  for row in @rows[@seek(span.start)..] {
    if not span.has(row.key) { break }
    Console.print("  {@table.decode(row.key).utf8_lossy()}")
  }
}

const shop = "https://shop.example.com"

fn main() {
  keys = List.filled_by(3000, n => "{shop}/{["books", "garden", "music"][n % 3]}/item-{n}")

  // A tenth of the keys is plenty to train on.
  sample = List.filled_by(keys.size / 10, n => keys[n * 10].bytes)
  var index = Index { table: sortkeys.train(sample, budget: 512), rows: [] }
  for n, key in keys { index.insert(key, 100 + n) }
  Console.print(
    "{keys.sum(key => key.size)} bytes of keys are held in {index.rows.sum(row => row.key.size)}"
  )

  // The sample had nothing like this key.
  index.insert("{shop}/música/🎷", 999)
  Console.print(
    "the saxophone costs {index.get("{shop}/música/🎷") else panic("it was just added")}"
  )

  index.print(
    "books whose numbers start with 123:",
    index.table.span_with_prefix("{shop}/books/item-123"),
  )
  index.print(
    "everything after music item 992:",
    index.table.span_between(:excluding("{shop}/music/item-992"), :unbounded),
  )
}
