// Finds a message's links. One that starts inside a pair of brackets ends with that pair, where
// nothing changes anyway, so only the others count as links here.
import ./brackets

fn starts_link(message: [u8], at: Size) -> Bool {
  message[at..].starts_with("http://") or message[at..].starts_with("https://")
}

// Line breaks are spaces too.
fn ends_link(message: [u8], at: Size) -> Bool {
  message.decode_char(at) is some((c, _)) and (c.is_space() or c is '。' | '、' | '！' | '？')
}

// The claims are written in these terms.

// Whether `at` is inside a link, or at its end.
pub spec fn reach(message: Str, at: Int) -> Bool {
  at <= message.size <= Size.max_items() and any start in 0..at {
    starts_link(message, start)
      and not brackets.is_inside(message, start)
      and every inner in start..at { not ends_link(message, inner) }
  }
}
