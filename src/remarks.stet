// Takes the closing remarks out of a sentence, and carries a switch of the rest back to it.
import ./brackets { Pair }
import ./sentence
import ./split { Sentence }

// Puts `text` in place of `message[start..end]`.
pub data Edit { start: Size, end: Size, text: Text }

// Returns where the closing remarks start in `whole.pairs`. Those are the ones with nothing after
// them but closing marks and each other.
pub fn first_closing(message: Str, whole: Sentence) -> Size {
  var first: Size = whole.pairs.size
  while first > 0 and is_gap_of_marks(message, whole, first) {
    pair = whole.pairs[first - 1]
    if not brackets.is_remark(message[pair.start..pair.end]) { break }
    first -= 1
  }

  first
}

// Whether the gap before `whole.pairs[at]`, or after the last pair, has only closing marks.
pub fn is_gap_of_marks(message: Str, whole: Sentence, at: Size) -> Bool {
  sentence.is_all_marks(message[gap_start(whole, at)..gap_end(whole, at)])
}

fn gap_start(whole: Sentence, at: Size) -> Size {
  if at == 0 { whole.start } else { whole.pairs[at - 1].end }
}

fn gap_end(whole: Sentence, at: Size) -> Size {
  if at == whole.pairs.size { whole.end } else { whole.pairs[at].start }
}

// Returns `message[start..end]` without these pairs, which lie in it.
pub fn without(message: Str, start: Size, end: Size, pairs: [Pair]) -> Text {
  var text = "", done = start
  for pair in pairs {
    text.add(message[done..pair.start])
    done = pair.end
  }

  text.add(message[done..end])
  text
}

// Returns the edit of one gap that makes the sentence `choice`, apart from the remarks from `first`
// on. There's none if a word spans a pair, and its listed form changes more than that gap.
pub fn edit_to(message: Str, whole: Sentence, first: Size, choice: Str) -> Edit? {
  // The change comes before the remarks, unless a noun goes on after one, as in 100（予定）%.
  spoken = without(message, whole.start, whole.end, whole.pairs[first..])
  var at = first, unchanged_end = whole.start + spoken.common_prefix(choice).size
  while whole.pairs.get(at) is some(remark) and remark.start < unchanged_end {
    unchanged_end += remark.end - remark.start
    at += 1
  }

  (start, end) = (gap_start(whole, at), gap_end(whole, at))
  rest = try choice.strip_prefix(without(message, whole.start, start, whole.pairs[first..at]))
  text = try rest.strip_suffix(without(message, end, whole.end, whole.pairs[at..]))
  Edit { start, end, text }
}
