// Takes an index from an old table to a new one, in key order, while it serves searches.

part of sortkeys

pub type Side = old | new

// How far a move has got. Keys up to and including the last one moved are on the new side.
pub type Frontier = unstarted | at(List<u8>) | finished

// The caller keeps an index for each side. A move doesn't see those, and only says where keys
// belong.
pub type Move {
  pub readonly old_table: Table,
  pub readonly new_table: Table,
  pub readonly frontier: Frontier,
  // These are slow to work out for a large table, and a move may be saved after every step.
  fingerprints: Fingerprints,
}
  claim @fingerprints.old == @old_table.fingerprint()
    and @fingerprints.new == @new_table.fingerprint()

data Fingerprints { old: [u8; 8], new: [u8; 8] }

// At first every key is on the old side, even the empty one.
pub fn Move.new(take old_table: Table, take new_table: Table) -> Move {
  claim result.frontier == :unstarted
  claim identical(result.old_table, old_table) and identical(result.new_table, new_table)

  fingerprints = Fingerprints { old: old_table.fingerprint(), new: new_table.fingerprint() }
  Move { old_table, new_table, frontier: :unstarted, fingerprints }
}

// Puts every key on the new side. Any that haven't been moved by then won't be found again.
pub fn Move.finish(edit self) {
  claim @frontier == :finished and @has_tables_of(old self)

  @frontier = :finished
}

spec fn Move.has_tables_of(self, other: Move) -> Bool {
  identical(@old_table, other.old_table) and identical(@new_table, other.new_table)
}

// Whether a key is on the new side.
spec fn Frontier.is_new(self, key: [u8]) -> Bool {
  self is :finished or (self is :at(last) and (key == last or key.less(last)))
}

fn Frontier.has_passed(self, key: [u8]) -> Bool {
  match self {
    :unstarted => false
    :at(last) => key <= last
    :finished => true
  }
}

// Whether these bytes are an encoding of the key, by that side's table.
spec fn Move.encodes(self, side: Side, key: [u8], bytes: [u8]) -> Bool {
  if side is :new { @new_table.encodes(key, bytes) } else { @old_table.encodes(key, bytes) }
}

pub data Location { side: Side, encoded: List<u8> }

// Returns where to look a key up or insert it: its side, and its encoding there.
pub fn Move.locate(self, key: [u8]) -> Location {
  claim never panics
  claim terminates
  claim (result.side == :new) == @frontier.is_new(key)
  claim @encodes(result.side, key, result.encoded) and result.encoded.last() != 0

  if @frontier.has_passed(key) {
    Location { side: :new, encoded: @new_table.encode(key) }
  } else {
    Location { side: :old, encoded: @old_table.encode(key) }
  }
}

// Each span is for that side's index. Read the new side first, to get the keys in order.
pub data Spans { new: Span, old: Span }

// Whether a key that's wanted is in its own side's span and no other, and one that isn't is in
// neither.
spec fn Move.finds(self, spans: Spans, key: [u8], is_wanted: Bool) -> Bool {
  every encoded: [u8] {
    (if @new_table.encodes(key, encoded) {
      spans.new.has(encoded) == (is_wanted and @frontier.is_new(key))
    })
      and (if @old_table.encodes(key, encoded) {
        spans.old.has(encoded) == (is_wanted and not @frontier.is_new(key))
      })
  }
}

// Every key on the new side is below every key on the old, so reading it first keeps them in order.
pub proof fn new_side_comes_first(move: Move, a: [u8], b: [u8]) {
  require move.frontier.is_new(a), not move.frontier.is_new(b)

  claim a.less(b)
}

// Like a table's `span_between`. Each span has only its own side's keys, so those that have been
// moved needn't be deleted from the old index yet.
pub fn Move.spans_between(self, low: Bound, high: Bound) -> Spans {
  claim never panics
  claim terminates
  claim every key: [u8] { @finds(result, key, is_between(key, low, high)) }

  @encode_spans(plain_span_between(low, high))
}

// Like `spans_between`, for the keys that start with a prefix.
pub fn Move.spans_with_prefix(self, prefix: [u8]) -> Spans {
  claim never panics
  claim terminates
  claim every key: [u8] { @finds(result, key, key.starts_with(prefix)) }

  @encode_spans(plain_span_with_prefix(prefix))
}

fn Move.encode_spans(self, plain: Span) -> Spans {
  claim every key: [u8] { @finds(result, key, plain.has(key)) }

  sides = @frontier.divide(plain)
  Spans { new: @new_table.encode_span(sides.new), old: @old_table.encode_span(sides.old) }
}

// Cuts a span of keys that aren't encoded in two.
fn Frontier.divide(self, span: Span) -> Spans {
  claim every key: [u8] {
    result.new.has(key) == (span.has(key) and @is_new(key))
      and result.old.has(key) == (span.has(key) and not @is_new(key))
  } by {
    if self is :at(last) { nothing_comes_between(last, key) }
  }

  nothing = Span { start: [], end: some([]) }
  match self {
    :unstarted => Spans { new: nothing, old: span }
    :finished => Spans { new: span, old: nothing }
    :at(last) => {
      first_old = last + [0]
      new_end = if span.end is some(end) and end < first_old { end } else { first_old }
      old_start = if span.start < first_old { first_old } else { span.start }
      Spans {
        new: Span { start: span.start, end: new_end },
        old: Span { start: old_start, end: span.end },
      }
    }
  }
}

// `too_wide` holds the width that the key needs.
pub type Reason = not_a_key | out_of_order | already_moved | too_wide(Size)

// The first position in a batch that can't be moved. If several reasons apply, it has the first.
pub data StepRefused { position: Size, reason: Reason }

pub StepRefused is Shown {
  fn text(self) -> Text {
    problem = match @reason {
      :not_a_key => "wasn't encoded by the old table"
      :out_of_order => "is below the one before it"
      :already_moved => "is already on the new side"
      :too_wide(needed) => "needs a width of {needed}"
    }

    "nothing was moved, since the key at position {@position} {problem}"
  }
}

// Takes old encodings in order, padded or not, and returns the new ones. The last key becomes the
// frontier, so the batch mustn't skip any of the index's keys, even one that's equal to its last.
// If there's a width, each result is padded with zeros to it. A refusal changes nothing.
pub fn Move.step(edit self, batch: [[u8]], width: Int? = none) -> List<List<u8>> fails StepRefused {
  claim never panics
  claim terminates
  claim @has_tables_of(old self)
  claim if fails or batch.is_empty() { @frontier == old @frontier }

  // A key that went back to the old side would be looked for where it may have been deleted.
  claim every key: [u8] {
    if (old @frontier).is_new(key) { @frontier.is_new(key) }
  }

  // A batch is refused at its first bad position, and only then.
  claim if succeeds {
    every i in 0..batch.size { (old self).can_move(batch, i, width) }
  }

  claim if fails refusal {
    refusal.position < batch.size
      and not (old self).can_move(batch, refusal.position, width)
      and every i in 0..refusal.position { (old self).can_move(batch, i, width) }
  }

  // Every key is moved exactly, and the last becomes the frontier.
  claim if succeeds {
    result.size == batch.size
      and every i in 0..batch.size { @is_recoded(batch[i], result[i], width) }
  }

  claim if succeeds and not batch.is_empty() {
    @frontier is :at(key) and @old_table.encodes(key, batch[batch.size - 1])
  }

  var moved = List<List<u8>>(), last = List<u8>()
  for position, encoded in batch {
    invariant if position == 0 {
      last.is_empty()
    } else {
      @old_table.encodes(last, batch[position - 1])
    }

    // The frontier stays put until the end, so each key is judged by the move as it was.
    invariant every i in 0..position { @can_move(batch, i, width) }

    (key, recoded) = @recode(encoded, last, width) catch reason {
      fail StepRefused { position, reason }
    }

    moved.push(recoded)
    last = key
  }

  if not batch.is_empty() { @frontier = :at(last) }
  moved
}

// Returns the key that has this old encoding, and its new one.
fn Move.recode(self, encoded: [u8], previous: [u8], width: Int?) -> (List<u8>, List<u8>)
    fails Reason {
  claim if succeeds {
    @old_table.encodes(result.0, encoded) and @new_table.encodes_to_width(result.0, result.1, width)
  }

  claim if succeeds {
    not result.0.less(previous) and not @frontier.is_new(result.0)
  }

  claim every key: [u8] {
    if @old_table.encodes(key, encoded) and fails {
      key.less(previous) or @frontier.is_new(key) or not @new_table.fits(key, width)
    }
  }

  key = @old_table.decode(encoded) catch _ { fail :not_a_key }
  if key < previous { fail :out_of_order }
  if @frontier.has_passed(key) { fail :already_moved }
  var recoded = @new_table.encode(key)
  if width is some(size) {
    proof @new_table.unpadded_is_shortest(key, recoded)
    if recoded.size > size { fail :too_wide(recoded.size) }
    recoded.grow_to(size, 0)
  }

  (key, recoded)
}

// Whether the bytes are the key's encoding, padded to the width if there is one, and otherwise not.
spec fn Table.encodes_to_width(self, key: [u8], bytes: [u8], width: Int?) -> Bool {
  @encodes(key, bytes) and if width is some(size) { bytes.size == size } else { bytes.last() != 0 }
}

spec fn Table.fits(self, key: [u8], width: Int?) -> Bool {
  width is none or any bytes: [u8] { @encodes_to_width(key, bytes, width) }
}

proof fn Table.unpadded_is_shortest(self, key: [u8], unpadded: [u8]) {
  require @encodes(key, unpadded), unpadded.last() != 0

  claim every bytes: [u8] {
    if @encodes(key, bytes) { unpadded.size <= bytes.size }
  } by {
    streams.spelling_is_unique(unpadded, bytes, @format().bits(key))
  }
}

spec fn Move.is_recoded(self, encoded: [u8], recoded: [u8], width: Int?) -> Bool {
  every key: [u8] {
    if @old_table.encodes(key, encoded) { @new_table.encodes_to_width(key, recoded, width) }
  }
}

// Whether a batch has, at `i`, the old encoding of a key that's on the old side, fits the width,
// and isn't below the one before it.
spec fn Move.can_move(self, batch: [[u8]], i: Int, width: Int?) -> Bool {
  0 <= i < batch.size and any key: [u8] {
    @old_table.encodes(key, batch[i])
      and not @frontier.is_new(key)
      and @new_table.fits(key, width)
      and (i == 0 or any previous: [u8] {
        @old_table.encodes(previous, batch[i - 1]) and not key.less(previous)
      })
  }
}

data SavedMove { fingerprints: Fingerprints, frontier: Frontier }

SavedMove is Bytes

// Returns bytes to resume the move from. They hold the frontier's key, but not the tables.
pub fn Move.to_bytes(self) -> List<u8> {
  checksum.added_to(bytes.encode(SavedMove {
    fingerprints: @fingerprints,
    frontier: copy @frontier,
  }))
}

pub type ResumeRefused = damaged | other_tables

pub ResumeRefused is Shown {
  fn text(self) -> Text {
    match self {
      :damaged => "these bytes aren't a saved move, or they've been damaged"
      :other_tables => "this move was saved with other tables, or with these the other way round"
    }
  }
}

pub fn Move.resume(saved: [u8], take old_table: Table, take new_table: Table) -> Move
    fails ResumeRefused {
  claim if succeeds {
    identical(result.old_table, old_table) and identical(result.new_table, new_table)
  }

  body = checksum.body_of(saved) else fail :damaged
  state = bytes.try_decode<SavedMove>(body) else fail :damaged
  var move = Move(old_table, new_table)
  if move.fingerprints != state.fingerprints { fail :other_tables }
  move.frontier = state.frontier
  move
}

// A saved move resumes at the same frontier, given any tables that have the same fingerprints.
pub proof fn moves_resume(move: Move, old_table: Table, new_table: Table) {
  claim if old_table.fingerprint() == move.old_table.fingerprint()
      and new_table.fingerprint() == move.new_table.fingerprint() {
    Move.resume(move.to_bytes(), old_table, new_table).frontier == move.frontier
  } else {
    Move.resume(move.to_bytes(), old_table, new_table) fails :other_tables
  }
}
