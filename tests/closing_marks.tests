// The marks that may close a sentence, and the nouns that end in what looks like one.
import katsuyo { CannotSwitch, Lexicon, Word }
import ./helpers { answer, words_of }
import ./samples { Spelling, is_polite_close, polite }

test "spaces, punctuation, symbols and invisible characters may close a sentence" {
  close = each(" ", "\n", "\u{3000}", "…」", "♪", "❤️", "\u{200b}")
  expect polite("食べる{close}") == "食べます{close}"
}

test "a letter or a digit after the word isn't a closing mark" {
  expect polite("食べる{each("w", "1", "ー", "。あ")}。") fails CannotSwitch.unknown_word
}

test "a final word may end in a symbol" {
  lexicon = Lexicon(words_of(:noun, "100% ％ C C++"))
  expect lexicon.with_politeness("成功率は100%。", :polite) == "成功率は100%です。"
  expect lexicon.with_politeness("成功率は五十％", :polite) == "成功率は五十％です"
  expect lexicon.with_politeness("得意なのはC++。", :polite) fails CannotSwitch.ambiguous([
    "得意なのはCです++。", "得意なのはC++です。",
  ])
}

type Picks = List<u8> where it.size <= 50

test "a noun is found unless it's spelled as a polite close, and however the sentence closes" (
  front: Spelling,
  last: Char,
  is_noun: Bool,
  marks: Picks,
  own_count: u8,
) {
  symbols = marks.map(pick => ["+", "％", "!", "？", "。", " ", "☆", "🙇"][Int(pick) % 8])
  own = Int(own_count) % (symbols.size + 1)
  base = "{front}{last}{symbols[..own].join("")}"
  close = symbols[own..].join("")
  lexicon = Lexicon([Word(base, if is_noun { :noun } else { :na_adjective })])
  expect answer(lexicon, base + close, :polite)
    == if is_polite_close(base) { "{CannotSwitch.unknown_word}" } else { "{base}です{close}" }
}

test "a long noun that ends in a symbol is found on a padded line" {
  base = "長".repeat(100) + "#"
  padding = " ".repeat(10_000)
  expect Lexicon([Word(base, :noun)]).with_politeness(base + padding, :polite)
    == "{base}です{padding}"
}

test "a symbol that's a word is found only if it's the first of the closing marks" {
  lexicon = Lexicon([Word("％", :noun)])
  expect lexicon.with_politeness("五十％？", :polite) == "五十％です？"
  expect lexicon.with_politeness("行く。％", :polite) fails CannotSwitch.unknown_word
}
