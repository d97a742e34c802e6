// Says what a key's encoding is, for claims to use. Nothing here is compiled.

import ./codes
import ./plans { Plan }
import ./ranges

// What a plan means. Its symbols are the end of a key, and then each range.
pub spec data Format { plan: Plan }

pub spec fn Format.is_sound(self) -> Bool {
  opaque

  @plan.has_sound_ranges() and codes.is_tree(@plan.lengths)
}

// An unsound plan has no symbols.
pub spec fn Format.count(self) -> Int {
  opaque

  claim 0 <= result <= (1 << 20) + 1 and (result > 0) == @is_sound()

  if @is_sound() { @plan.lengths.size } else { 0 }
}

pub spec fn Format.start(self, symbol: Int) -> [u8] {
  opaque

  claim result.size <= 255
  claim (result.size > 0) == (0 < symbol < @count())

  if 0 < symbol < @count() { @plan.starts[symbol - 1] } else { [] }
}

pub spec fn Format.prefix_size(self, symbol: Int) -> Int {
  opaque

  claim 0 <= result <= @start(symbol).size
  claim (result > 0) == (0 < symbol < @count())

  if not (0 < symbol < @count()) { return 0 }
  ranges.prefix_is_never_empty(@plan.starts, symbol - 1)
  ranges.prefix_of(@plan.starts, symbol - 1).size
}

pub spec fn Format.prefix(self, symbol: Int) -> [u8] { @start(symbol)[..@prefix_size(symbol)] }

pub spec fn Format.length(self, symbol: Int) -> Int {
  opaque

  claim 1 <= result <= 32

  if 0 <= symbol < @count() { @plan.lengths[symbol] } else { 1 }
}

// A symbol's code, in the high bits of a number.
pub spec fn Format.number(self, symbol: Int) -> u32 {
  opaque

  if not (0 <= symbol < @count()) { return 0 }
  codes.codes_ascend(@plan.lengths, symbol, @count())
  u32(codes.code_at(@plan.lengths, symbol))
}

pub proof fn Format.starts_ascend(self, low: Int, high: Int) {
  require 0 <= low < high < @count()

  claim @start(low).less(@start(high))

  prove ranges.is_ascending(@plan.starts)
}
