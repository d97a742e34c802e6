// Gives each byte a column of the automaton's table.

import ./format { Format }
import ./outputs { max_output_bits }
import ./symbols { Symbols }

// A column is for one byte, or for the foreign ones from `byte` up.
pub data Column { byte: u8, is_foreign: Bool }

pub data Alphabet { columns: List<Column>, column_of: [Size; 256] }

pub fn Alphabet.of(symbols: Symbols) -> Alphabet {
  claim result.suits(symbols.format)

  has_column = bytes_with_columns(symbols)

  // The end of a key is like a foreign byte that sorts before all others.
  var columns: List<Column> = [Column { byte: 0, is_foreign: true }], column_of = [Size(0); 256]
  for byte in 0..256 {
    invariant every done in 0..byte {
      column_of[done] < columns.size and columns[column_of[done]].takes(done, has_column[done])
    }

    // The columns are in the order of their bytes.
    invariant every high in 0..byte {
      every low in 0..high { column_of[low] <= column_of[high] }
    }

    if has_column[byte] or not columns[columns.size - 1].is_foreign {
      columns.push(Column { byte: u8(byte), is_foreign: not has_column[byte] })
    }

    column_of[byte] = columns.size - 1
  }

  Alphabet { columns, column_of }
}

fn bytes_with_columns(symbols: Symbols) -> [Bool; 256] {
  claim every i in 0..symbols.all.size { is_marked(symbols.format, i, result) }

  var has_column = [false; 256]
  for i, symbol in symbols.all {
    if symbol.start_size < 2 and symbol.length <= max_output_bits { continue }
    start = symbols.start(i)
    for at, byte in start {
      invariant every done in 0..i { is_marked(symbols.format, done, has_column) }
      invariant every done in 0..at { has_column[start[done]] }

      has_column[byte] = true
    }
  }

  has_column
}

// Returns where each byte's column is, if they all have this size.
pub fn Alphabet.offsets(self, size: Size) -> [u32; 256] {
  claim every byte in 0..256 { result[byte] == @column_of[byte] * size }

  var offsets = [u32(0); 256]
  for byte, column in @column_of { offsets[byte] = u32(column * size) }
  offsets
}

// Whether this symbol could be a foreign byte's.
pub spec fn is_simple(format: Format, symbol: Int) -> Bool {
  format.start(symbol).size < 2 and format.length(symbol) <= max_output_bits
}

spec fn is_marked(format: Format, symbol: Int, has_column: [Bool; 256]) -> Bool {
  is_simple(format, symbol) or every byte in format.start(symbol) { has_column[byte] }
}

spec fn Column.takes(self, byte: Int, is_own: Bool) -> Bool {
  @is_foreign != is_own and (@is_foreign or @byte == byte)
}

pub spec fn Alphabet.is_foreign(self, column: Int) -> Bool {
  0 <= column < @columns.size and @columns[column].is_foreign
}

// The column for a key's byte, or for its end.
pub spec fn Alphabet.column_at(self, key: [u8], at: Int) -> Int {
  if 0 <= at < key.size { @column_of[key[at]] } else { 0 }
}

// Whether the columns are in the bytes' order, and only foreign bytes share one.
pub spec fn Alphabet.suits(self, format: Format) -> Bool {
  opaque

  claim if result { @is_foreign(0) }

  @is_foreign(0)
    and (every byte, column in @column_of {
      column < @columns.size and (@is_foreign(column) or @columns[column].byte == byte)
    })
    and (every i, column in @columns { column.is_foreign or @column_of[column.byte] == i })
    and (every high in 0..256 {
      every low in 0..high { @column_of[low] <= @column_of[high] }
    })
    and every i in 0..format.count() {
      is_simple(format, i) or every byte in format.start(i) { not @is_foreign(@column_of[byte]) }
    }
}

pub proof fn Alphabet.has_byte(self, format: Format, byte: u8, column: Int) {
  require @suits(format), 0 <= column < @columns.size

  claim @column_of[byte] < @columns.size
  claim @is_foreign(column) or (@column_of[byte] == column) == (@columns[column].byte == byte)
}

pub proof fn Alphabet.ascends(self, format: Format, low: u8, high: u8) {
  require @suits(format)

  claim if low <= high { @column_of[low] <= @column_of[high] }
}
