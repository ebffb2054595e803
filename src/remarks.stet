// Takes the closing remarks out of a sentence, and carries a switch of the rest back to it.
//
// A gap is the text before, between or after a sentence's pairs. Gap `at` comes just before
// `whole.pairs[at]`, and one more comes after the last pair.
import ./brackets { Pair }
import ./closing_marks { is_all_marks }
import ./edits { Edit, part }
import ./split { Sentence, lies_in }

// A sentence without its closing remarks, which are its pairs from `first` on.
pub data Spoken { text: Text, first: Size }

// Returns where the closing remarks start in `whole.pairs`. Those are the ones with nothing after
// them but closing marks and each other.
pub fn first_closing(message: Str, whole: Sentence) -> Size {
  proved require lies_in(message, whole)
  claim is_first_closing(message, whole, result)

  var first: Size = whole.pairs.size
  while first > 0 and is_gap_of_marks(message, whole, first) {
    pair = whole.pairs[first - 1]
    if not brackets.is_remark(message[pair.start..pair.end]) { break }
    first -= 1
  }

  first
}

// Leaves out the closing remarks, which start at `first`.
pub fn spoken(message: Str, whole: Sentence, first: Size) -> Spoken {
  proved require lies_in(message, whole) and first <= whole.pairs.size
  claim result.first == first and is_spoken(message, whole, result)

  Spoken { text: without(message, whole.start, whole.end, whole.pairs[first..]), first }
}

pub fn is_gap_of_marks(message: Str, whole: Sentence, at: Size) -> Bool {
  is_all_marks(message[gap_start(whole, at)..gap_end(whole, at)])
}

fn gap_start(whole: Sentence, at: Size) -> Size {
  if at == 0 { whole.start } else { whole.pairs[at - 1].end }
}

pub fn gap_end(whole: Sentence, at: Size) -> Size {
  if at == whole.pairs.size { whole.end } else { whole.pairs[at].start }
}

// Returns `message[start..end]` without these pairs, which lie in it.
fn without(message: Str, start: Size, end: Size, pairs: [Pair]) -> Text {
  proved require brackets.lie_in(message, start, end, pairs)
  claim result == outside(message, start, end, pairs)

  var text = "", done = start
  for pair in pairs {
    text.add(message[done..pair.start])
    done = pair.end
  }

  text.add(message[done..end])
  text
}

// Returns the edit of one gap that makes the sentence `choice`, apart from its closing remarks.
// There's none if a word spans a pair, and its listed form changes more than that gap.
pub fn edit_to(message: Str, whole: Sentence, spoken: Spoken, choice: Str) -> Edit? {
  proved require lies_in(message, whole) and spoken.first <= whole.pairs.size
  claim if result is some(change) { leads_to(message, whole, spoken.first, change, choice) }
  claim if whole.pairs.is_empty() { result is not none }

  at = changed_gap(whole, spoken, choice)
  (start, end) = (gap_start(whole, at), gap_end(whole, at))
  before = without(message, whole.start, start, whole.pairs[spoken.first..at])
  after = without(message, end, whole.end, whole.pairs[at..])
  text = try (try choice.strip_prefix(before)).strip_suffix(after)
  Edit { start, end, text }
}

// The gap in which `choice` starts to differ from the spoken text. That's the one before the
// closing remarks, unless a noun goes on after a remark, as in 100（予定）%.
fn changed_gap(whole: Sentence, spoken: Spoken, choice: Str) -> Size {
  proved require spoken.first <= whole.pairs.size
  claim spoken.first <= result <= whole.pairs.size

  same_size = spoken.text.common_prefix(choice).size
  var at = spoken.first, size_so_far = gap_end(whole, at) - whole.start
  while at < whole.pairs.size and size_so_far < same_size {
    at += 1
    size_so_far += gap_end(whole, at) - gap_start(whole, at)
  }

  at
}

// The claims are written in these terms.

pub spec fn is_first_closing(message: Str, whole: Sentence, first: Int) -> Bool {
  lies_in(message, whole)
    and 0 <= first <= whole.pairs.size
    and not is_closing(message, whole, first - 1)
    and every at in first..whole.pairs.size { is_closing(message, whole, at) }
}

// Whether `whole.pairs[at]` is a remark, with only closing marks from there to the next pair.
spec fn is_closing(message: Str, whole: Sentence, at: Int) -> Bool {
  whole.pairs.get(at) is some(pair)
    and brackets.is_remark(message[pair.start..pair.end])
    and is_gap_of_marks(message, whole, at + 1)
}

pub spec fn is_spoken(message: [u8], whole: Sentence, spoken: Spoken) -> Bool {
  spoken.first <= whole.pairs.size
    and spoken.text == outside(message, whole.start, whole.end, whole.pairs[spoken.first..])
}

// Whether the edit replaces one gap, and then the sentence is `choice`, apart from its pairs from
// `first` on.
pub spec fn leads_to(
  message: [u8],
  whole: Sentence,
  first: Int,
  change: Edit,
  choice: [u8],
) -> Bool {
  0 <= first and any at in first..whole.pairs.size + 1 {
    change.start == gap_start(whole, at)
      and change.end == gap_end(whole, at)
      and choice
        == outside(message, whole.start, change.start, whole.pairs[first..at])
          + change.text.bytes
          + outside(message, change.end, whole.end, whole.pairs[at..])
  }
}

// What lies before, between and after these pairs in `message[start..end]`.
spec fn outside(message: [u8], start: Int, end: Int, pairs: [Pair]) -> [u8] {
  last = pairs.last() else return part(message, start, end)
  outside(message, start, last.start, pairs[..pairs.size - 1]) + part(message, last.end, end)
}
