// What holds while the automaton runs through a key.

part of encoder

spec fn Progress.is_right(self, machine: Automaton, key: [u8], buffer: Buffer) -> Bool {
  @writer.is_stored(buffer) and machine.model.has_read(key, @at, @state, @writer.bits)
}

spec fn Progress.work_left(self, machine: Automaton, key: [u8]) -> Int {
  machine.model.work_left(key, @at, @state)
}

spec fn Progress.is_done(self, machine: Automaton, key: [u8], buffer: Buffer) -> Bool {
  @writer.is_stored(buffer) and @writer.bits == machine.model.format.bits(key)
}

// The part of a key that a leap has read, the bits and the work left before it, and the bits it
// adds.
spec data Trail {
  key: List<u8>,
  from: Int,
  to: Int,
  bits: List<Bool>,
  work: Int,
  added: List<Bool> = [],
}

// Whether the leap is either trapped, or right so far.
spec fn Leap.is_right(self, machine: Automaton) -> Bool {
  opaque

  claim if result { @state < machine.depths.size }

  bits = @trail.bits + @trail.added
  @state < root
    or (machine.model.has_read(@trail.key, @trail.to, @state, bits)
      and ends_with(bits, @recent)
      and u8.wrap(@sum) == @trail.added.size
      and machine.model.work_left(@trail.key, @trail.to, @state) <= @trail.work
      and @trail.added.size <= max_output_bits * (@trail.to - @trail.from))
}

spec fn Trail.is_after(self, earlier: Trail, count: Int) -> Bool {
  @key == earlier.key
    and @from == earlier.from
    and @to == earlier.to + count
    and @bits == earlier.bits
    and @work == earlier.work
}

spec fn Trail.has_room(self, count: Int) -> Bool {
  0 <= @to and @to + count <= @key.size <= 1 << 48 and @to + count <= @from + stride
}

proof fn output_adds_up(leap: Leap, output: u32) {
  spec bits = leap.trail.bits + leap.trail.added

  require outputs.is_output(output),
    ends_with(bits, leap.recent),
    leap.length() <= max_output_bits * stride

  spec recent = (leap.recent <<% Int(stated_length(output))) | stated_codes(output)
  claim bits + output_bits(output) == leap.trail.bits + (leap.trail.added + output_bits(output))
  claim ends_with(bits + output_bits(output), recent)
  claim u8.wrap(leap.sum +% output) == leap.length() + output_bits(output).size
  claim output_bits(output).size <= max_output_bits

  shift_in(bits, leap.recent, stated_codes(output), stated_length(output))
}
