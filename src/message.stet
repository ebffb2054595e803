// Switches each sentence of a message, and reports those that it leaves.
import ./lexicon { Lexicon }
import ./politeness { Politeness }
import ./sentence { CannotSwitch }
import ./split { Sentence }

// The new message, and the sentences that were left as written, in order.
pub data SwitchedMessage { text: Text, left: List<LeftSentence> }

// The sentence is `message[start..end]`, in bytes of the message that was given.
pub data LeftSentence { start: Size, end: Size, reason: WhyLeft }

pub type WhyLeft =
  | quoted                 // It ends in a pair of brackets.
  | refused(CannotSwitch)  // Each choice of an ambiguous one can take the sentence's place.

pub WhyLeft is Shown {
  fn text(self) -> Text {
    match self {
      :quoted => "the sentence ends in a pair of brackets"
      :refused(refusal) => "{refusal}"
    }
  }
}

// Puts `text` in place of `message[start..end]`.
data Edit { start: Size, end: Size, text: Text }

type Outcome = edited(Edit) | left(WhyLeft)

pub fn switched(words: Lexicon, message: Str, target: Politeness) -> SwitchedMessage {
  var text = "", left = List<LeftSentence>(), done: Size = 0
  for each in split.sentences(message) {
    match outcome(words, message, each, target) {
      :edited(change) => {
        text.add(message[done..change.start])
        text.add(change.text)
        done = change.end
      }
      :left(reason) => left.push(LeftSentence { start: each.start, end: each.end, reason })
    }
  }

  text.add(message[done..])
  SwitchedMessage { text, left }
}

fn outcome(words: Lexicon, message: Str, whole: Sentence, target: Politeness) -> Outcome {
  if ends_in_pair(message, whole) { return :left(:quoted) }
  written = message[whole.start..whole.end]
  choice = sentence.switched(words, written, target) catch refusal {
    if refusal is :ambiguous(choices)
        and choices.any(choice => edit_to(message, whole, choice) is none) {
      return :left(:quoted)
    }

    return :left(:refused(refusal))
  }

  :edited(edit_to(message, whole, choice) else return :left(:quoted))
}

fn ends_in_pair(message: Str, whole: Sentence) -> Bool {
  whole.pairs.last() is some(last) and sentence.is_all_marks(message[last.end..whole.end])
}

// The edit after the sentence's last pair that makes it `choice`. There's none if a word has
// brackets in it, and its listed form would change them.
fn edit_to(message: Str, whole: Sentence, choice: Str) -> Edit? {
  start = whole.pairs.last()?.end else whole.start
  Edit { start, end: whole.end, text: try choice.strip_prefix(message[whole.start..start]) }
}
