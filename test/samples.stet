// Keys and a saved table, which the tests of several modules and the programs here share.

import codec
import sha256

// The first version saved this table. Indexes outlive the program that wrote them, so neither the
// file nor what it encodes a key as may change.
pub const golden_table_bytes: [u8] = embed "../golden/shop.table"

// Keys that are made of a few bytes often share prefixes. These are the bytes at which something
// special happens: the padding, the two ends of the order, and their neighbors.
pub table Letter | byte: u8 {
  zero           | 0
  one            | 1
  a              | 'a'
  b              | 'b'
  almost_last    | 0xfe
  last           | 0xff
}

pub fn spell(letters: [Letter]) -> List<u8> { letters.map(letter => letter.byte) }

pub fn keys_of(texts: [Str]) -> List<List<u8>> { texts.map(text => copy text.bytes) }

pub fn views(keys: [List<u8>]) -> List<[u8]> { keys.map(key => key[..]) }

// Returns every key of up to that many letters, in order.
pub fn all_keys(max_size: Size) -> List<List<u8>> {
  var keys: List<List<u8>> = [[]], done = 0
  while keys[done].size < max_size {
    for letter in Letter.all { keys.push(keys[done] + [letter.byte]) }
    done += 1
  }

  keys.sorted()
}

// A dated key of 40 bytes. A table that's trained on one year's suits the next year's badly.
pub fn event(year: Int, n: Int) -> List<u8> {
  day = "{year}-{(n % 12 + 1).zero_pad(2)}-{(n % 28 + 1).zero_pad(2)}"
  copy "tenant/{(n % 40).zero_pad(4)}/events/{day}/{n.zero_pad(10)}".bytes
}

pub fn old_events() -> List<List<u8>> { List.filled_by(20_000, n => event(2026, n)) }

pub fn new_events() -> List<List<u8>> { List.filled_by(20_000, n => event(2027, 5_000_000 + n)) }

// How each tenant's events of 2027 begin.
pub fn new_event_prefixes() -> List<List<u8>> {
  List.filled_by(40, tenant => copy "tenant/{tenant.zero_pad(4)}/events/2027-".bytes)
}

// The orders from `first` up to `end`, of tenants whose ids have this many hex digits.
pub fn orders(
  first: Int,
  end: Int,
  tenant_count: Size,
  digits: Size,
  first_tenant: Int = 0,
) -> List<List<u8>> {
  ids = List.filled_by(tenant_count, i => codec.hex(sha256.sha256("{first_tenant + i}")))
  List.filled_by(end - first, i => {
    n = first + i
    copy "tenant/{ids[n % tenant_count][..digits]}/orders/{(7919 * n % 999_983).zero_pad(6)}".bytes
  })
}
