// A program that uses the package: it builds a form, unwinds one, and rewrites some sentences.
import katsuyo { Lexicon, Word }

fn main() {
  eat = Word("食べる", :ichidan)
  Console.print(eat.build([:causative, :passive, :negative, :past]))

  lexicon = Lexicon([eat, Word("行く", :godan), Word("行う", :godan), Word("静か", :na_adjective)])
  for reading in lexicon.unwind("行っていません") {
    Console.print("{reading.word.base} {reading.chain}")
  }

  for sentence in ["何も食べなかったよ。", "ここは静かだね。", "昨日行った。"] {
    polite = lexicon.with_politeness(sentence, :polite) catch problem { "({problem})" }
    Console.print("{sentence} → {polite}")
  }
}
