// Turns keys into bits.

import ./decoder
import ./finder { Finder }
import ./symbols { Symbols }

// Bytes are gathered on the stack, and moved to the output once there are more than this.
const buffer_size = 96

pub type Encoder { finder: Finder }

pub fn Encoder.new(starts: [List<u8>]) -> Encoder { Encoder { finder: Finder(starts) } }

pub fn Encoder.encode_into(self, symbols: Symbols, key: [u8], edit out: List<u8>) {
  // Every step stores a whole word, and moves on by the bytes that it filled, with no branch.
  var buffer = [u8(0); buffer_size + 8], filled = 0
  var pending = u64(0), pending_bits = 0
  start = out.size
  @finder.split(key, range => {
    symbol = symbols.all[range + 1]
    pending |= (u64(symbol.bits) << 32) >> pending_bits
    pending_bits += symbol.length
    buffer.store_be64(filled, pending)
    filled += pending_bits >> 3
    pending <<%= pending_bits & ~7
    pending_bits &= 7
    if filled > buffer_size {
      out.extend(buffer[..filled])
      filled = 0
    }
  })

  buffer.store_be64(filled, pending)
  out.extend(buffer[..filled + Int(pending != 0)])
  out.truncate(start + decoder.without_padding(out[start..]).size)
}
