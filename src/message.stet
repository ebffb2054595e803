// Switches each sentence of a message, and reports those that it leaves.
import ./lexicon { Lexicon }
import ./politeness { Politeness }
import ./sentence { CannotSwitch }
import ./split { Sentence }

// The new message, and the sentences that were left as written, in order.
pub data SwitchedMessage { text: Text, left: List<LeftSentence> }

// The sentence is `message[start..end]`, in bytes of the message that was given.
pub data LeftSentence { start: Size, end: Size, reason: WhyLeft }

pub type WhyLeft =
  | refused(CannotSwitch)  // Each choice of an ambiguous one can take the sentence's place.

pub WhyLeft is Shown {
  fn text(self) -> Text {
    match self {
      :refused(refusal) => "{refusal}"
    }
  }
}

pub fn switched(words: Lexicon, message: Str, target: Politeness) -> SwitchedMessage {
  var text = "", left = List<LeftSentence>(), done: Size = 0
  for Sentence { start, end } in split.sentences(message) {
    new = sentence.switched(words, message[start..end], target) catch refusal {
      left.push(LeftSentence { start, end, reason: :refused(refusal) })
      continue
    }

    text.add(message[done..start])
    text.add(new)
    done = end
  }

  text.add(message[done..])
  SwitchedMessage { text, left }
}
