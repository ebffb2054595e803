// Cuts a message into its sentences.
import ./brackets { Pair }
import ./closing_marks { is_all_marks, starts_no_word }
import ./links

// The sentence is `message[start..end]`, and has these outermost pairs of brackets. If it has any
// links, the last one ends at `link_end`.
pub data Sentence { start: Size, end: Size, pairs: List<Pair>, link_end: Size? }

pub fn sentences(message: Str) -> List<Sentence> {
  claim are_sentences(message, result)

  pairs = brackets.pairs(message)
  covered = links.coverage(message, pairs)
  var found = List<Sentence>(), start: Size = 0

  // The piece so far has closed `pairs[first..next]`.
  var first: Size = 0, next: Size = 0
  for end in 1..message.size + 1 {
    invariant first <= next <= pairs.size and start < end and is_end(message, start)
    invariant every at in start + 1..end { not is_end(message, at) }
    invariant every i in 0..pairs.size {
      (i < first) == (pairs[i].start < start) and (i < next) == (pairs[i].end < end)
    }

    invariant every each in found { is_whole(message, each) and each.end <= start }
    invariant are_in_order(found) and skip_only_marks(message, found, start)
    invariant every from in 0..start {
      every to in 0..message.size + 1 {
        if is_sentence(message, from, to) { has_span(found, from, to) }
      }
    }

    if pairs.get(next) is some(pair) and pair.start < end {
      if end < pair.end { continue }
      next += 1
    }

    if not is_cut(message, end, covered[end]) { continue }
    prove every at in start..end {
      if starts_no_word(message[start..end], at - start) { starts_no_word(message, at) }
    }

    if not is_all_marks(message[start..end]) {
      link_end = links.last_end(message, covered, start, end)
      found.push(Sentence { start, end, pairs: pairs[first..next], link_end })
    }

    (start, first) = (end, next)
  }

  found
}

// Whether one piece of the message ends at `at`, brackets aside. A line break is a piece of its
// own, which is no sentence. `is_covered` says whether a link covers `at`.
fn is_cut(message: Str, at: Size, is_covered: Bool) -> Bool {
  claim if result { at > 0 and message.is_boundary(at) }
  claim if at > 0 and at == message.size { result }

  if not message.is_boundary(at) { return false }
  var before = message[..at], after = message[at..]
  last = before.next_back() else return false
  next = after.next_char() else return true
  ends_line(before, last)
    or ends_line(message[..at], next)
    or (ends_run(last, next) and not is_covered)
}

// Whether `c` is a line break that the text before it doesn't run on past.
fn ends_line(before: Str, c: Char) -> Bool {
  c is '\n'..='\r' | '\u{85}' | '\u{2028}' | '\u{2029}'
    and not before.ends_with("、")
    and not (c == '\n' and before.ends_with("、\r"))
}

// Whether a run of stops ends a sentence between these two. The ? of /map?id=3 doesn't.
fn ends_run(last: Char, next: Char) -> Bool {
  is_query = last is '!' | '?' and next is 'a'..='z' | 'A'..='Z' | '0'..='9'
  is_stop(last) and not is_stop(next) and not is_query
}

fn is_stop(c: Char) -> Bool { c is '。' | '！' | '？' | '!' | '?' }

// The claims are written in these terms.

// Whether the list has each sentence of the message, in order, and nothing else.
pub spec fn are_sentences(message: Str, sentences: [Sentence]) -> Bool {
  (every each in sentences { is_whole(message, each) })
    and are_in_order(sentences)
    and skip_only_marks(message, sentences, message.size)
    and every start in 0..message.size {
      every end in 0..message.size + 1 {
        if is_sentence(message, start, end) { has_span(sentences, start, end) }
      }
    }
}

spec fn are_in_order(sentences: [Sentence]) -> Bool {
  every j in 0..sentences.size {
    every i in 0..j { sentences[i].end <= sentences[j].start }
  }
}

// Whether each character before `end` is in one of the sentences, unless it's a closing mark.
spec fn skip_only_marks(message: [u8], sentences: [Sentence], end: Int) -> Bool {
  every at in 0..end {
    starts_no_word(message, at) or any each in sentences { each.start <= at < each.end }
  }
}

spec fn has_span(sentences: [Sentence], start: Int, end: Int) -> Bool {
  any each in sentences { each.start == start and each.end == end }
}

// Whether it's a sentence, with just the pairs and the last link that the message has there.
pub spec fn is_whole(message: Str, whole: Sentence) -> Bool {
  is_sentence(message, whole.start, whole.end)
    and brackets.lie_in(message, whole.start, whole.end, whole.pairs)
    and links.is_last_end(message, whole.start, whole.end, whole.link_end)
    and every at in whole.start..whole.end + 1 {
      brackets.is_inside(message, at) == brackets.surround(whole.pairs, at)
    }
}

// Whether the sentence, its pairs and its last link's end all lie on whole characters.
pub spec fn lies_in(message: [u8], whole: Sentence) -> Bool {
  brackets.lie_in(message, whole.start, whole.end, whole.pairs)
    and if whole.link_end is some(link_end) { message.is_boundary(link_end) }
}

// Whether it's one piece of the message, and has more than closing marks.
spec fn is_sentence(message: Str, start: Int, end: Int) -> Bool {
  start < end
    and is_end(message, start)
    and is_end(message, end)
    and (every at in start + 1..end { not is_end(message, at) })
    and not is_all_marks(message[start..end])
}

// Whether a piece starts or ends here. None does inside a pair.
spec fn is_end(message: Str, at: Int) -> Bool {
  0 <= at <= message.size <= Size.max_items()
    and message.is_boundary(at)
    and (at == 0 or is_cut(message, at, links.covers(message, at)))
    and not brackets.is_inside(message, at)
}
