// Pairs a message's brackets.

table Kind     | opening: Char | closing: Char {
  corner       | '「'          | '」'
  white_corner | '『'          | '』'
  wide_round   | '（'          | '）'
  round        | '('           | ')'
}

// `message[start..end]` is a quotation or a remark, with its brackets.
pub data Pair { start: Size, end: Size }

// Whether the pair's text both opens and closes as a remark. Where pairs cross, it may do just one.
pub fn is_remark(text: Str) -> Bool {
  (text.starts_with("（") or text.starts_with("("))
    and (text.ends_with("）") or text.ends_with(")"))
}

// Returns the outermost pairs, in order. Pairs that cross, as in 「あ（い」う）, count as one.
pub fn pairs(message: Str) -> List<Pair> {
  var found = List<Pair>()
  var unpaired = List.filled(Kind.all.size, List<Size>())  // The opening brackets of each kind.
  for at in 0..message.size {
    (c, size) = message.bytes.decode_char(at) else continue  // That's the middle of a character.
    kind = Kind.all.first_where(kind => c == kind.opening or c == kind.closing) else continue
    if c == kind.opening {
      unpaired[Int(kind)].push(at)
    } else if unpaired[Int(kind)].pop() is some(start) {
      add(edit found, Pair { start, end: at + size })
    }
  }

  found
}

// Adds the pair that closes last, in place of those that it holds or crosses.
fn add(edit found: List<Pair>, take pair: Pair) {
  while found.last() is some(earlier) and earlier.end > pair.start {
    pair.start = min(pair.start, earlier.start)
    _ = found.pop()
  }

  found.push(pair)
}
