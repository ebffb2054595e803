import katsuyo { Ending, Lexicon, NotAccepted, Politeness, Word }
import ./helpers { words_of }
import ./samples

fn switched(word: Word, chain: [Ending], target: Politeness) -> Text? {
  word.build(try word.with_politeness(chain, target))
}

test "a verb" {
  word = Word("書く", :godan)
  expect switched(word, [], :polite) == "書きます"
  expect switched(word, [:negative, :past], :polite) == "書きませんでした"
  expect switched(word, [:te, :progressive], :polite) == "書いています"
  expect switched(word, [:volitional], :polite) == "書きましょう"
  expect switched(word, [:te], :polite) == "書いてください"
  expect switched(word, [:negative, :polite], :polite) == "書かないです"
  expect switched(word, [:negative, :polite], :plain) == "書かない"
  expect switched(word, [each(:imperative, :provisional)], :polite) is none
  expect switched(word, [:past, :polite], :plain) fails NotAccepted { .. }
}

test "an i-adjective" {
  word = Word("高い", :i_adjective)
  expect switched(word, [:past], :polite) == "高かったです"
  expect switched(word, [:negative], :polite) == "高くありません"
  expect switched(word, [:polite], :plain) == "高い"
}

test "a noun" {
  word = Word("学生", :noun)
  expect switched(word, [:copula], :polite) == "学生です"
  expect switched(word, [:casual_negative], :polite) == "学生じゃありません"
  expect switched(word, [:polite], :plain) == "学生だ"
  expect switched(word, [:polite, :past], :plain) == "学生だった"
}

test "every chain that switches keeps its other endings, and can be built" {
  set_time_limit(120s)
  for word in samples.words() {
    for chain in word.chains() {
      was_polite = chain.has(:polite)
      other = word.with_politeness(chain, if was_polite { :plain } else { :polite }) else {
        // Only a plain form that can't end a statement has no counterpart.
        expect not was_polite
        expect chain.last() is some(
          :imperative | :provisional | :continuative | :te | :conditional | :representative
            | :attributive
        )
        continue
      }

      expect other.has(:polite) != was_polite
      expect meaning(other) == meaning(chain)
      expect word.build(other) != word.build(chain)
    }
  }
}

// ありません is the polite ない, so nothing before it may come or go.
test "a negative that becomes ありません changes only its ない, whatever follows" {
  word = each(
    words_of(:godan, "ある である 読んである 書いてある")
      + words_of(:i_adjective, "高い いい かっこいい かわいい ない")
      + [Word("静か", :na_adjective), Word("学生", :noun)]
  )

  front = word.build([:negative]).trim_suffix("ない")
  lexicon = Lexicon([word])
  for chain in word.chains().filter(chain => chain.starts_with([:polite, :negative])) {
    polite = word.build(chain)
    expect polite.starts_with("{front}ありません")
    expect lexicon.with_politeness(polite, :plain).starts_with("{front}な")
  }
}

fn meaning(chain: [Ending]) -> List<Ending> {
  chain.filter(ending => ending != :polite and ending != :copula)
}
