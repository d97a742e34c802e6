// The proofs say nothing of a call that panics, so this fills the buffer as far as it can go.
test "the longest codes fit, wherever they start in the buffer" {
  for lead in 0..8 * buffer_size + 8 {
    var buffer = new_buffer(), writer = Writer {}, out = List<u8>()
    for length in List.filled(lead, u8(1)) + [32] {
      writer.make_room(edit buffer, edit out, proof_only([]))
      writer.write(0xffff_ffff, length, edit buffer)
    }

    writer.finish(buffer, edit out, proof_only([]))
    var expected = List.filled(lead / 8 + 4, u8(0xff))
    if lead % 8 > 0 { expected.push(~(u8(0xff) >> (lead % 8))) }
    expect out == expected
  }
}
