// The punctuation, spaces and emoji that may close a sentence.
import unicode

// Splits off all the closing marks at the end of the sentence.
pub fn split_marks(sentence: Str) -> (Str, Str) {
  claim result.0.bytes + result.1.bytes == sentence.bytes
  claim every at in result.0.size..sentence.size {
    if sentence.bytes.decode_char(at) is some((c, _)) { is_closing_mark(c) }
  }

  claim every at in 0..result.0.size {
    if sentence.bytes.decode_char(at) is some((c, size)) and at + size == result.0.size {
      not is_closing_mark(c)
    }
  }

  unicode.split_suffix_where(sentence, is_closing_mark)
}

pub fn is_all_marks(text: Str) -> Bool {
  claim result == every at in 0..text.size { starts_no_word(text, at) }

  split_marks(text).0.is_empty()
}

fn is_closing_mark(c: Char) -> Bool {
  c.is_space() or unicode.is_punctuation_or_symbol(c) or unicode.is_default_ignorable(c)
}

// The claims are written in these terms.

// Whether no character starts here but a closing mark.
pub spec fn starts_no_word(text: [u8], at: Int) -> Bool {
  if text.decode_char(at) is some((c, _)) { is_closing_mark(c) } else { true }
}
