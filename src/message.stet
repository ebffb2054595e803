// Switches each sentence of a message, and reports those that it leaves.
import ./edits { Edit }
import ./lexicon { Lexicon }
import ./links
import ./politeness { Politeness }
import ./quoted { WhyQuoted }
import ./remarks { Spoken }
import ./sentence { CannotSwitch }
import ./split { Sentence }

// The new message, and the sentences that were left as written, in order.
pub data SwitchedMessage { text: Text, left: List<LeftSentence> }

// The sentence is `message[start..end]`, in bytes of the message that was given.
pub data LeftSentence { start: Size, end: Size, reason: WhyLeft }

pub type WhyLeft =
  | quoted                 // It ends in a quotation or a link, or has only remarks.
  | heading                // It ends in a bare noun, with no punctuation, and would get です.
  | refused(CannotSwitch)  // Each choice of an ambiguous one can take the sentence's place.

pub WhyLeft is Shown {
  fn text(self) -> Text {
    match self {
      :quoted => "the sentence ends in a quotation, or has only remarks"
      :heading => "the sentence is a heading"
      :refused(refusal) => "{refusal}"
    }
  }
}

type Outcome = edited(Edit) | left(WhyLeft)

pub fn switched(words: Lexicon, message: Str, target: Politeness) -> SwitchedMessage {
  claim is_switch(words, message, result, target)

  sentences = split.sentences(message)
  outcomes = sentences.map(each => outcome(words, message, each, target))
  var text = "", left = List<LeftSentence>(), done: Size = 0
  for at, each in sentences {
    invariant done <= message.size and message.is_boundary(done)
    invariant every i in at..sentences.size { done <= sentences[i].start }
    invariant left == report(sentences, outcomes[..at])
    invariant every end in done..message.size + 1 {
      edited(message, end, outcomes[..at]) == text.bytes + message.bytes[done..end]
    }

    match outcomes[at] {
      :edited(change) => {
        text.add(message[done..change.start])
        text.add(change.text)
        done = change.end
      }
      :left(reason) => left.push(LeftSentence { start: each.start, end: each.end, reason })
    }
  }

  text.add(message[done..])
  prove text == edited(message, message.size, outcomes) and left == report(sentences, outcomes)
  SwitchedMessage { text, left }
}

fn outcome(words: Lexicon, message: Str, whole: Sentence, target: Politeness) -> Outcome {
  proved require split.is_whole(message, whole)
  claim is_outcome(words, message, whole, result, target)
  claim if result is :edited(change) {
    quoted.is_between_pairs(message, whole, change) and links.are_spared(message, change, whole.end)
  }

  outcome_unless_quoted(words, message, whole, target) catch _ { :left(:quoted) }
}

fn outcome_unless_quoted(
  words: Lexicon,
  message: Str,
  whole: Sentence,
  target: Politeness,
) -> Outcome fails WhyQuoted {
  proved require split.is_whole(message, whole)

  spoken = quoted.text_to_switch(message, whole)
  switch = sentence.switched_unless_heading(words, spoken.text, target) catch refusal {
    :ambiguous(choices) = refusal else return :left(:refused(refusal))
    return :left(:refused(:ambiguous(with_remarks(message, whole, spoken, choices))))
  }

  choice = switch else return :left(:heading)
  :edited(quoted.safe_edit(message, whole, spoken, choice))
}

// Makes each choice ready to take the sentence's place.
fn with_remarks(message: Str, whole: Sentence, spoken: Spoken, choices: [Text]) -> List<Text>
    fails WhyQuoted {
  proved require split.is_whole(message, whole) and spoken.first <= whole.pairs.size
  claim if succeeds { are_placed(message, whole, spoken, choices, result) }
  claim if fails { quoted.has_pair_or_link(whole) }

  var placed = List<Text>()
  for choice in choices {
    change = quoted.safe_edit(message, whole, spoken, choice)
    placed.push(message[whole.start..change.start] + change.text + message[change.end..whole.end])
  }

  placed
}

// The claims are written in these terms.

// Whether each sentence has its outcome, the text has just those edits, and the rest are reported.
pub spec fn is_switch(
  words: Lexicon,
  message: Str,
  after: SwitchedMessage,
  target: Politeness,
) -> Bool {
  any sentences: List<Sentence> {
    split.are_sentences(message, sentences) and any outcomes: List<Outcome> {
      outcomes.size == sentences.size
        and (every at, whole in sentences {
          is_outcome(words, message, whole, outcomes[at], target)
        })
        and after.text == edited(message, message.size, outcomes)
        and after.left == report(sentences, outcomes)
    }
  }
}

// `message[..end]`, with each of the edits made.
spec fn edited(message: [u8], end: Int, outcomes: [Outcome]) -> [u8] {
  last = outcomes.last() else return edits.part(message, 0, end)
  earlier = outcomes[..outcomes.size - 1]
  :edited(change) = last else return edited(message, end, earlier)
  edited(message, change.start, earlier) + change.text.bytes + edits.part(message, change.end, end)
}

spec fn report(sentences: [Sentence], outcomes: [Outcome]) -> [LeftSentence] {
  last = outcomes.last() else return []
  earlier = report(sentences, outcomes[..outcomes.size - 1])
  :left(reason) = last else return earlier
  whole = sentences.get(outcomes.size - 1) else return earlier
  earlier + [LeftSentence { start: whole.start, end: whole.end, reason }]
}

// Whether it's quoted, or else goes as it would alone and without its closing remarks.
spec fn is_outcome(
  words: Lexicon,
  message: Str,
  whole: Sentence,
  outcome: Outcome,
  target: Politeness,
) -> Bool {
  if not split.lies_in(message, whole) { return false }
  spoken = quoted.text_to_switch(message, whole) catch _ { return outcome is :left(:quoted) }

  // A word's listed form may have changed what's in a pair or a link.
  if outcome is :left(:quoted) { return quoted.has_pair_or_link(whole) }
  switch = sentence.switched_unless_heading(words, spoken.text, target) catch refusal {
    return outcome is :left(:refused(reported))
      and if refusal is :ambiguous(choices) {
        reported is :ambiguous(placed) and are_placed(message, whole, spoken, choices, placed)
      } else {
        reported == refusal
      }
  }

  choice = switch else return outcome is :left(:heading)
  outcome is :edited(change) and quoted.is_safe_edit(message, whole, spoken, change, choice)
}

// Whether each text is the sentence, with the edit that leads to that choice.
spec fn are_placed(
  message: Str,
  whole: Sentence,
  spoken: Spoken,
  choices: [Text],
  placed: [Text],
) -> Bool {
  placed.size == choices.size and every at, text in placed {
    any change: Edit {
      quoted.is_safe_edit(message, whole, spoken, change, choices[at])
        and text
          == edits.part(message, whole.start, change.start)
            + change.text.bytes
            + edits.part(message, change.end, whole.end)
    }
  }
}
