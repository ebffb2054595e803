// Pairs a message's brackets.

table Kind     | opening: Char | closing: Char {
  corner       | '「'          | '」'
  white_corner | '『'          | '』'
  wide_round   | '（'          | '）'
  round        | '('           | ')'
}

// `message[start..end]` is a quotation or a remark, with its brackets.
pub data Pair { start: Size, end: Size }

// Whether the pair's text both opens and closes as a remark. Where pairs cross, it may do just one.
pub fn is_remark(text: Str) -> Bool {
  (text.starts_with("（") or text.starts_with("("))
    and (text.ends_with("）") or text.ends_with(")"))
}

// Returns the outermost pairs, in order. Pairs that cross, as in 「あ（い」う）, count as one.
pub fn pairs(message: Str) -> List<Pair> {
  claim lie_in(message, 0, message.size, result)
  claim every at: Int { is_inside(message, at) == surround(result, at) }

  var found = List<Pair>()
  var unpaired = List.filled(Kind.all.size, List<Size>())  // The opening brackets of each kind.
  for at in 0..message.size {
    invariant every kind: Kind { unpaired[Int(kind)] == still_open(message, kind, at) }
    invariant lie_in(message, 0, message.size, found)

    // No pair ends after the character that `at` is in.
    invariant every pair in found {
      every inner in at..pair.end { not message.is_boundary(inner) }
    }

    invariant every place: Int {
      surround(found, place) == any close in 0..at { closes_around(message, close, place) }
    }

    (c, size) = message.bytes.decode_char(at) else continue  // That's the middle of a character.
    kind = Kind.all.first_where(kind => c == kind.opening or c == kind.closing) else continue
    if c == kind.opening {
      unpaired[Int(kind)].push(at)
    } else if unpaired[Int(kind)].pop() is some(start) {
      proof character_is_whole(message, at)
      add(edit found, Pair { start, end: at + size })
    }
  }

  found
}

// Adds the pair that closes last, in place of those that it holds or crosses.
fn add(edit found: List<Pair>, take pair: Pair) {
  proved require are_in_order(found) and pair.start < pair.end
  proved require every earlier in found { earlier.end < pair.end }
  claim are_in_order(found)
  claim every each in found {
    (old found).has(each)
      or (each.end == (old pair).end
        and (each.start == (old pair).start or any was in old found { was.start == each.start }))
  }

  claim every at: Int {
    surround(found, at) == (surround(old found, at) or (old pair).start < at < (old pair).end)
  }

  while found.last() is some(earlier) and earlier.end > pair.start {
    pair.start = min(pair.start, earlier.start)
    _ = found.pop()
  }

  found.push(pair)
}

proof fn character_is_whole(message: Str, at: Int) {
  claim if message.bytes.decode_char(at) is some((_, size)) { message.is_boundary(at + size) }

  if message.bytes.decode_char(at) is none { return }
  utf8_chars_cut(message, at)
  utf8_rest(message.bytes[at..])
}

// The claims are written in these terms.

// Whether `at` is after the start of some pair's opening bracket, and before its closing one's end.
pub spec fn is_inside(message: [u8], at: Int) -> Bool {
  any close in 0..message.size { closes_around(message, close, at) }
}

spec fn closes_around(message: [u8], close: Int, at: Int) -> Bool {
  message.decode_char(close) is some((c, size)) and at < close + size and any kind: Kind {
    c == kind.closing and still_open(message, kind, close).last() is some(open) and open < at
  }
}

// Where the opening brackets are that nothing before `end` has paired with, the nearest last.
spec fn still_open(message: [u8], kind: Kind, end: Int) -> [Int] {
  claim every open in result { 0 <= open < end and message.decode_char(open) is not none }

  if end <= 0 { return [] }
  before = still_open(message, kind, end - 1)
  (c, _) = message.decode_char(end - 1) else return before
  if c == kind.opening { return before + [end - 1] }
  if c == kind.closing and before.size > 0 { before[..before.size - 1] } else { before }
}

pub spec fn surround(pairs: [Pair], at: Int) -> Bool {
  any pair in pairs { pair.start < at < pair.end }
}

// Whether these are runs of whole characters in `message[start..end]`, one after another.
pub spec fn lie_in(message: [u8], start: Int, end: Int, pairs: [Pair]) -> Bool {
  0 <= start <= end <= message.size
    and message.is_boundary(start)
    and message.is_boundary(end)
    and are_in_order(pairs)
    and every pair in pairs {
      start <= pair.start
        and pair.end <= end
        and message.is_boundary(pair.start)
        and message.is_boundary(pair.end)
    }
}

spec fn are_in_order(pairs: [Pair]) -> Bool {
  every j in 0..pairs.size {
    pairs[j].start < pairs[j].end and every i in 0..j { pairs[i].end <= pairs[j].start }
  }
}
