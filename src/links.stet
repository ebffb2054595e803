// Finds a message's links, and says which edits spare them. A link that starts inside a pair of
// brackets ends with that pair, where nothing changes anyway, so only the others count here.
import ./brackets { Pair }
import ./closing_marks { is_all_marks }
import ./edits { Edit }

// Says of each place in the message, up to its end, whether a link covers it. A link covers each
// place after its start, up to and including its end.
pub fn coverage(message: Str, pairs: [Pair]) -> List<Bool> {
  proved require brackets.lie_in(message, 0, message.size, pairs)
  proved require every at: Int {
    brackets.is_inside(message, at) == brackets.surround(pairs, at)
  }

  claim result.size == message.size + 1
  claim every at in 0..result.size { result[at] == covers(message, at) }

  var covered: List<Bool> = [false], next: Size = 0
  for at in 0..message.size {
    invariant every i in 0..pairs.size { (i < next) == (pairs[i].end < at) }

    if pairs.get(next)?.end == at { next += 1 }
    is_in_pair = pairs.get(next) is some(pair) and pair.start < at
    is_open = covered[at] or (starts_link(message, at) and not is_in_pair)
    covered.push(is_open and not ends_link(message, at))
  }

  covered
}

// Where the last link in `message[start..end]` ends, given the message's `coverage`.
pub fn last_end(message: Str, covered: [Bool], start: Size, end: Size) -> Size? {
  proved require start <= end <= message.size and message.is_boundary(end)
  proved require covered.size == message.size + 1
  proved require every at in 0..covered.size { covered[at] == covers(message, at) }
  claim is_last_end(message, start, end, result)

  for at in reverse start..end + 1 {
    if covered[at] { return at }
  }

  none
}

// Whether only closing marks lie between a sentence's last link and `end`.
pub fn is_last_before(message: Str, link_end: Size?, end: Size) -> Bool {
  link_end is some(last) and is_all_marks(message[min(last, end)..end])
}

// Whether the edit changes nothing up to a sentence's last link's end, nor the character there.
pub fn is_spared(message: Str, link_end: Size?, change: Edit) -> Bool {
  last = link_end else return true
  unchanged = message[change.start..change.end].common_prefix(change.text)
  last < change.start + unchanged.size
}

fn starts_link(message: [u8], at: Size) -> Bool {
  message[at..].starts_with("http://") or message[at..].starts_with("https://")
}

// Line breaks are spaces too.
fn ends_link(message: [u8], at: Size) -> Bool {
  message.decode_char(at) is some((c, _)) and (c.is_space() or c is '。' | '、' | '！' | '？')
}

// The claims are written in these terms.

// Whether a link covers `at`, which is then inside it or at its end.
pub spec fn covers(message: Str, at: Int) -> Bool {
  opaque
  at <= message.size <= Size.max_items() and any start in 0..at {
    starts_link(message, start)
      and not brackets.is_inside(message, start)
      and every inner in start..at { not ends_link(message, inner) }
  }
}

// Whether `last` is the last place from `start` to `end` that a link covers, or none if none is.
pub spec fn is_last_end(message: Str, start: Int, end: Int, last: Size?) -> Bool {
  opaque
  at = last else return every place in start..end + 1 { not covers(message, place) }
  start <= at <= end
    and message.is_boundary(at)
    and covers(message, at)
    and every place in at + 1..end + 1 { not covers(message, place) }
}

// Whether the edit starts with whole characters that it doesn't change, and no link covers a place
// from there to `end`. So it keeps each link, and the character that ends it.
pub spec fn are_spared(message: Str, change: Edit, end: Int) -> Bool {
  any from in change.start..change.end + 1 {
    edits.keeps_start(message, change, from)
      and every at in from..end + 1 { not covers(message, at) }
  }
}
