// What the holder of a paper ticket is given. It travels as one text, since that's the only kind of
// reply that the server can repeat without keeping it readable on its disk.

pub data Slip { number: Int, code: Text }

pub fn Slip.to_text(self) -> Text { "{@number} {@code}" }

pub fn Slip.from_text(text: Str) -> Slip {
  (number, some(code)) = text.cut(' ') else panic("a slip has two parts")
  Slip { number: number.to_int() else panic("a slip starts with its number"), code }
}
