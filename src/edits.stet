// A change to one run of a message.

// Puts `text` in place of `message[start..end]`.
pub data Edit { start: Size, end: Size, text: Text }

// The claims are written in these terms.

// Whether the edit leaves the whole characters before `from` as they are.
pub spec fn keeps_start(message: [u8], change: Edit, from: Int) -> Bool {
  change.start <= from <= message.size
    and message.is_boundary(from)
    and change.text.bytes.starts_with(message[change.start..from])
}

pub spec fn part(message: [u8], start: Int, end: Int) -> [u8] {
  if 0 <= start <= end <= message.size { message[start..end] } else { [] }
}
