// Nothing changes in a pair of brackets or in a link. These are the rules that leave a sentence as
// `quoted` to keep it so.
import ./brackets
import ./edits { Edit }
import ./links
import ./remarks { Spoken }
import ./split { Sentence }

// A message's report doesn't tell these apart.
pub type WhyQuoted =
  | ends_in_quotation  // Or else it has only remarks.
  | ends_in_link
  | would_change_pair  // Its word spans a pair, and a listed form of that word differs there.
  | would_change_link  // The same, for a word that spans a link's end.

// The text to switch, which is the sentence without its closing remarks.
pub fn text_to_switch(message: Str, whole: Sentence) -> Spoken fails WhyQuoted {
  proved require split.lies_in(message, whole)
  claim fails == any first: Size {
    remarks.is_first_closing(message, whole, first)
      and (remarks.is_gap_of_marks(message, whole, first)
        or links.is_last_before(message, whole.link_end, remarks.gap_end(whole, first)))
  }

  claim if succeeds {
    remarks.is_first_closing(message, whole, result.first)
      and remarks.is_spoken(message, whole, result)
  }

  first = remarks.first_closing(message, whole)
  if remarks.is_gap_of_marks(message, whole, first) { fail :ends_in_quotation }
  end = remarks.gap_end(whole, first)
  if links.is_last_before(message, whole.link_end, end) { fail :ends_in_link }
  remarks.spoken(message, whole, first)
}

// The edit that carries a switch of that text back to the message.
pub fn safe_edit(message: Str, whole: Sentence, spoken: Spoken, choice: Str) -> Edit
    fails WhyQuoted {
  proved require split.is_whole(message, whole) and spoken.first <= whole.pairs.size
  claim if succeeds { is_safe_edit(message, whole, spoken, result, choice) }
  claim if fails { has_pair_or_link(whole) }

  change = remarks.edit_to(message, whole, spoken, choice) else fail :would_change_pair
  if not links.is_spared(message, whole.link_end, change) { fail :would_change_link }
  change
}

// The claims are written in these terms.

// Whether the edit leads to `choice`, and touches no pair and no link.
pub spec fn is_safe_edit(
  message: Str,
  whole: Sentence,
  spoken: Spoken,
  change: Edit,
  choice: [u8],
) -> Bool {
  remarks.leads_to(message, whole, spoken.first, change, choice)
    and is_between_pairs(message, whole, change)
    and links.are_spared(message, change, whole.end)
}

// Whether the edit is of whole characters in this sentence, and touches no pair of brackets.
pub spec fn is_between_pairs(message: [u8], whole: Sentence, change: Edit) -> Bool {
  whole.start <= change.start <= change.end <= whole.end
    and message.is_boundary(change.start)
    and message.is_boundary(change.end)
    and every at in change.start..change.end + 1 { not brackets.is_inside(message, at) }
}

pub spec fn has_pair_or_link(whole: Sentence) -> Bool {
  whole.pairs.size > 0 or whole.link_end is not none
}
