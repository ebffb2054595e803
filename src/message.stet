// Switches each sentence of a message, and reports those that it leaves.
import ./lexicon { Lexicon }
import ./politeness { Politeness }
import ./remarks { Edit }
import ./sentence { CannotSwitch }
import ./split { Sentence }

// The new message, and the sentences that were left as written, in order.
pub data SwitchedMessage { text: Text, left: List<LeftSentence> }

// The sentence is `message[start..end]`, in bytes of the message that was given.
pub data LeftSentence { start: Size, end: Size, reason: WhyLeft }

pub type WhyLeft =
  | quoted                 // It ends in a quotation, or has only remarks.
  | heading                // It ends in a bare noun, with no punctuation, and would get です.
  | refused(CannotSwitch)  // Each choice of an ambiguous one can take the sentence's place.

pub WhyLeft is Shown {
  fn text(self) -> Text {
    match self {
      :quoted => "the sentence ends in a quotation, or has only remarks"
      :heading => "the sentence is a heading"
      :refused(refusal) => "{refusal}"
    }
  }
}

type Outcome = edited(Edit) | left(WhyLeft)

pub fn switched(words: Lexicon, message: Str, target: Politeness) -> SwitchedMessage {
  var text = "", left = List<LeftSentence>(), done: Size = 0
  for each in split.sentences(message) {
    match outcome(words, message, each, target) {
      :edited(change) => {
        text.add(message[done..change.start])
        text.add(change.text)
        done = change.end
      }
      :left(reason) => left.push(LeftSentence { start: each.start, end: each.end, reason })
    }
  }

  text.add(message[done..])
  SwitchedMessage { text, left }
}

fn outcome(words: Lexicon, message: Str, whole: Sentence, target: Politeness) -> Outcome {
  // Before the closing remarks and marks, there may be a quotation or nothing at all.
  first = remarks.first_closing(message, whole)
  if remarks.is_gap_of_marks(message, whole, first) { return :left(:quoted) }

  spoken = remarks.without(message, whole.start, whole.end, whole.pairs[first..])
  switch = sentence.switched_unless_heading(words, spoken, target) catch refusal {
    :ambiguous(choices) = refusal else return :left(:refused(refusal))
    placed = with_remarks(message, whole, first, choices) else return :left(:quoted)
    return :left(:refused(:ambiguous(placed)))
  }

  choice = switch else return :left(:heading)
  :edited(remarks.edit_to(message, whole, first, choice) else return :left(:quoted))
}

// Makes each choice ready to take the sentence's place.
fn with_remarks(message: Str, whole: Sentence, first: Size, choices: [Text]) -> List<Text>? {
  var placed = List<Text>()
  for choice in choices {
    Edit { start, end, text } = try remarks.edit_to(message, whole, first, choice)
    placed.push(message[whole.start..start] + text + message[end..whole.end])
  }

  placed
}
