// Packs bits into bytes, and leaves out the zeros that they end with.

import ./outputs { is_output, output_bits }
import ./streams { bit, low_bits, spells }

part proofs/writer

// Bytes are gathered on the stack, and moved to the output once there are more than this.
pub const buffer_size = 96

// Each store is a word that ends at the last byte that has any bits, so there's a word of room
// before the first byte.
const room_before = 8

// This is for the codes that are added before a full buffer is emptied, and for `finish`, which
// reads past the last byte.
const room_after = 24

const buffer_capacity = room_before + buffer_size + room_after

pub type Buffer = [u8; buffer_capacity]

pub inline fn new_buffer() -> Buffer { [0; buffer_capacity] }

// A store writes a word that ends with a whole byte, so it's only sure to have this many bits.
pub const max_stored_bits = 57

pub data Writer {
  // The latest bits, and seven more than the count of those in the buffer.
  recent: u64 = 0,
  end: Size = 7,
  // All the bits so far, and the bytes that have been moved to the output.
  bits: ProofOnly<List<Bool>> = proof_only([]),
  moved: ProofOnly<List<u8>> = proof_only([]),
}

// Whether the moved bytes and then the buffer have all the bits.
pub spec fn Writer.is_stored(self, buffer: Buffer) -> Bool {
  opaque

  @holds(buffer, @end >> 3)
}

// Claims use this and not `is_full`, since an importer doesn't take ordinary code to return.
pub spec fn Writer.has_room(self) -> Bool { @end < 8 * buffer_size }

// Whether `out` is `before`, and then these bits with no zero byte at their end.
pub spec fn appends(before: [u8], out: [u8], bits: [Bool]) -> Bool {
  out.starts_with(before) and spells(out[before.size..], 0, bits) and out[before.size..].last() != 0
}

// Stores `count` more bits, which the caller has shifted into `recent`.
pub inline fn Writer.land(
  edit self,
  recent: u64,
  count: u32,
  added: ProofOnly<List<Bool>>,
  edit buffer: Buffer,
) {
  proved require @is_stored(buffer), ends_with(@bits + added, recent)
  proved require added.size == count <= max_stored_bits, @has_room()

  claim @is_stored(buffer) and @bits == old @bits + added and @moved == old @moved

  (@recent, @end) = (recent, @end + count)
  @bits = proof_only(@bits + added)
  @store(edit buffer)
}

// Writes the code that's in the high bits of a number.
pub inline fn Writer.write(edit self, number: u32, length: u8, edit buffer: Buffer) {
  proved require @is_stored(buffer), @has_room(), 1 <= length <= 32

  claim @is_stored(buffer) and @moved == old @moved
  claim @bits == old @bits + low_bits(number >> (32 - Int(length)), length)

  code = number >> (32 - Int(length))
  proof shift_in(@bits, @recent, code, length)
  @land((@recent <<% Int(length)) | code, length, proof_only(low_bits(code, length)), edit buffer)
}

pub inline fn Writer.write_outputs(edit self, first: u32, second: u32, edit buffer: Buffer) {
  proved require @is_stored(buffer), @has_room(), is_output(first), is_output(second)

  claim @is_stored(buffer) and @moved == old @moved
  claim @bits == old @bits + output_bits(first) + output_bits(second)

  recent =
    with_output(with_output(@recent, first, @bits), second, proof_only(@bits + output_bits(first)))
  added: ProofOnly<List<Bool>> = proof_only(output_bits(first) + output_bits(second))
  @land(recent, outputs.length_of(first) + outputs.length_of(second), added, edit buffer)
}

// Shifts an output into the word that some bits end with.
pub inline fn with_output(recent: u64, output: u32, bits: ProofOnly<List<Bool>>) -> u64 {
  proved require ends_with(bits, recent), is_output(output)

  claim ends_with(bits + output_bits(output), result)

  proof shift_in(bits, recent, outputs.stated_codes(output), outputs.stated_length(output))
  outputs.shifted_into(recent, output)
}

inline fn Writer.store(self, edit buffer: Buffer) {
  proved require @holds(buffer, (@end >> 3) - 8)

  claim @is_stored(buffer)

  spec before = buffer
  buffer.store_be64(@end >> 3, @recent <<% (~@end & 7))
  proof last_word_is_stored(self, before, buffer)
}

pub inline fn Writer.is_full(self) -> Bool { @end >= 8 * buffer_size }

// The last word stays behind, since it may have the zeros that end the key.
pub inline fn Writer.make_room(
  edit self,
  edit buffer: Buffer,
  edit out: List<u8>,
  front: ProofOnly<List<u8>>,
) {
  proved require @is_stored(buffer), out == front + @moved

  claim @is_stored(buffer) and @bits == old @bits and out == front + @moved
  claim @has_room()

  if not @is_full() { return }
  out.extend(buffer[room_before..@end >> 3])
  @moved = proof_only(@moved + buffer[room_before..@end >> 3])
  @end = 64 + (@end & 7)
  @store(edit buffer)
}

// Only the last code's own zeros can end the bits, since every code that's written has a one.
pub inline fn Writer.finish(self, buffer: Buffer, edit out: List<u8>, front: ProofOnly<List<u8>>) {
  proved require @is_stored(buffer), out == front + @moved, streams.ends_soon(@bits)

  claim appends(front, out, @bits)

  proof last_one_is_recent(self, buffer)
  if @recent == 0 { return }
  size = (@end - @recent.trailing_zeros()) >> 3

  // Sizes are hard to predict, so the copy is rounded up, as an allocation would be anyway.
  total = out.size + size
  out.extend(buffer[room_before..room_before + ((size + 15) & ~15)])
  out.truncate(total)
  proof bytes_spell_bits(self, buffer, size)
}
