// Cuts a message into its sentences.
import ./brackets { Pair }
import ./sentence

// The sentence is `message[start..end]`, and has these outermost pairs of brackets.
pub data Sentence { start: Size, end: Size, pairs: List<Pair> }

pub fn sentences(message: Str) -> List<Sentence> {
  pairs = brackets.pairs(message)
  var found = List<Sentence>(), start: Size = 0

  // The piece so far has closed `pairs[first..next]`.
  var first: Size = 0, next: Size = 0
  for end in 1..message.size + 1 {
    if pairs.get(next) is some(pair) and pair.start < end {
      if end < pair.end { continue }
      next += 1
    }

    if not is_cut(message, end) { continue }
    if not sentence.is_all_marks(message[start..end]) {
      found.push(Sentence { start, end, pairs: pairs[first..next] })
    }

    (start, first) = (end, next)
  }

  found
}

// Whether one piece of the message ends at `at`, brackets aside. A line break is a piece of its
// own, which is no sentence.
fn is_cut(message: Str, at: Size) -> Bool {
  if not message.is_boundary(at) { return false }
  var before = message[..at], after = message[at..]
  last = before.next_back() else return false
  next = after.next_char() else return true
  ends_line(before, last) or ends_line(message[..at], next) or ends_run(last, next)
}

// Whether `c` is a line break that the text before it doesn't run on past.
fn ends_line(before: Str, c: Char) -> Bool {
  c is '\n'..='\r' | '\u{85}' | '\u{2028}' | '\u{2029}'
    and not before.ends_with("、")
    and not (c == '\n' and before.ends_with("、\r"))
}

// Whether a run of stops ends a sentence between these two. The ? of /map?id=3 doesn't.
fn ends_run(last: Char, next: Char) -> Bool {
  is_in_link = last is '!' | '?' and next is 'a'..='z' | 'A'..='Z' | '0'..='9'
  is_stop(last) and not is_stop(next) and not is_in_link
}

fn is_stop(c: Char) -> Bool { c is '。' | '！' | '？' | '!' | '?' }
