// The code on a paper ticket, which lets someone who has no account look after it. Only its hash is
// saved, so nothing can show a code a second time.
import clock { random_id }
import sha256
import server/store

// These leave out 0, O, 1, I and L, which are mistaken for each other.
const symbols = "23456789ABCDEFGHJKMNPQRSTUVWXYZ"

pub type Hash = [u8; 32]

// There are 8 * 10^14 codes, which is why wrong tries need no limit.
pub fn draw() -> Text {
  var code = ""
  for i in 0..10 {
    if i == 5 { code.push('-') }
    code.push(symbols[random_id(symbols.size)])
  }

  code
}

pub fn hash_of(typed: Str) -> Hash {
  var plain = ""
  for c in typed.chars {
    if not is_separator(c) { plain.push_char(c) }
  }

  sha256.sha256(plain.upper_ascii())
}

// A phone's keyboard may turn a hyphen into a dash, and pasted text may have a no-break space.
fn is_separator(c: Char) -> Bool {
  c.is_space() or c is '-' | '\u{a0}' | '\u{2010}'..='\u{2015}'
}

// How a change shows the State's rules that it was given a code. Only this file can put a hash
// here, and only from the code itself, so a saved hash won't do.
pub type Presented { pub readonly count: Int = 0, pub readonly latest: Hash? = none }

pub Presented is store.Row

pub fn Presented.new() -> Presented { Presented {} }

pub fn Presented.add(edit self, code: Str) {
  @count += 1
  @latest = hash_of(code)
}
