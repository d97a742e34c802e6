// Made-up keys of the kinds that indexes hold. The same call always gives the same keys.

import random { Rng }

pub type Kind = urls | emails | rows | uuids

pub fn keys(kind: Kind, count: Size) -> List<Text> {
  var rng = random.new(1)
  words = List.filled_by(20_000, _ => new_word(edit rng))
  List.filled_by(count, _ => {
    (a, b, c) = (pick(words, edit rng), pick(words, edit rng), pick(words, edit rng))
    match kind {
      :urls => "https://www.{a}.com/{pick(sections, edit rng)}/{b}-{c}?id={rng.below(100_000)}"
      :emails => "{pick(providers, edit rng)}@{a}.{b}{rng.below(100)}"
      :rows => {
        tenant = rng.below(40).zero_pad(6)
        day = "2026-{rng.between(1, 12).zero_pad(2)}-{rng.between(1, 28).zero_pad(2)}"
        "tenant/{tenant}/{pick(sections, edit rng)}/{day}/{rng.below(1_000_000).zero_pad(12)}"
      }
      :uuids => {
        hex = rng.next().hex(16) + rng.next().hex(16)
        "{hex[..8]}-{hex[8..12]}-4{hex[13..16]}-a{hex[17..20]}-{hex[20..]}"
      }
    }
  })
}

// Returns keys that are unlike one kind's: those of the next kind, the same in capitals, and noise.
pub fn strangers(kind: Kind, count: Size) -> List<List<u8>> {
  var rng = random.new(3)
  (own, others) = (keys(kind, count), keys(Kind.all[(Int(kind) + 1) % Kind.all.size], count))
  List.filled_by(count, i => {
    match i % 3 {
      0 => copy others[i].bytes
      1 => own[i].bytes.upper_ascii()
      else => rng.bytes(rng.between(20, 60))
    }
  })
}

const sections: List<Text> = ["products", "articles", "users/profile", "search", "static/images"]
const providers: List<Text> = ["com.example.mail", "org.example", "net.example.post", "edu.example"]

fn new_word(edit rng: Rng) -> Text {
  var word = ""
  for _ in 0..rng.between(2, 4) {
    word.push("tnsrhldcmfpgwbvk"[min(rng.below(16), rng.below(16))])
    word.push("eaoiu"[min(rng.below(5), rng.below(5))])
  }

  word
}

// Early choices are much the likeliest, as with real words.
fn pick(choices: [Text], edit rng: Rng) -> Str {
  rank = F64(choices.size + 1).pow(rng.float()).to_int_clamped(1, choices.size)
  choices[rank - 1]
}
