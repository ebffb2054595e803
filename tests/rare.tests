import katsuyo { Lexicon, Reading, Word, WordClass }
import ./samples

fn marked(take word: Word) -> Word {
  word.mark_rare()
  word
}

fn rare(base: Str, class: WordClass) -> Word { marked(Word(base, class)) }

fn in_either_order(words: [Word]) -> Lexicon { Lexicon(each(copy words, words.reversed())) }

fn unwound(lexicon: Lexicon, form: Str) -> List<Text> {
  lexicon.unwind(form).map(reading => "{reading.word.base} {reading.chain}")
}

test "a word is ordinary until it's marked, and stays rare when a form is listed" {
  var first = Word("愛する", :suru), second = Word("愛する", :suru)
  expect not first.is_rare
  first.mark_rare()
  first.list_irregular([:negative], "愛さない")
  second.list_irregular([:negative], "愛さない")
  expect first.is_rare and first != second
  expect first == marked(second) and first == marked(first)
}

test "the mark changes none of a word's forms" {
  word = Word("いい", :i_adjective)
  expect marked(word).chains() == word.chains()
  for chain in word.chains() { expect marked(word).build(chain) == word.build(chain) }
}

test "a rare word's form builds, and unwinds to just that word and chain" {
  word = rare("行う", :godan)
  expect word.build([:negative, :past]) == "行わなかった"
  expect in_either_order([Word("行く", :godan), word]).unwind("行わなかった")
    == [Reading { word, chain: [:negative, :past] }]
}

test "an ordinary word is read first, however long its chain, and the rare one is still read" {
  lexicon = in_either_order([
    Word("する", :suru),
    rare("した", :noun),
    Word("行く", :godan),
    rare("行う", :godan),
  ])

  expect unwound(lexicon, "した") == ["する [past]", "した []"]
  expect unwound(lexicon, "行った") == ["行く [past]", "行う [past]"]
}

test "a word that's added both marked and unmarked is read as each" {
  (word, twin) = (Word("行う", :godan), rare("行う", :godan))
  expect in_either_order([word, twin]).unwind("行った").map(reading => reading.word) == [word, twin]
  expect not Lexicon([word]).has(twin) and not Lexicon([twin]).has(word)
}

// The forms of these collide with each other's, and with those of the samples.
const colliding: List<Word> = samples.words()
  + "かった かけた いた した ない".words().map(base => Word(base, :noun))
  + "いる いう かける".words().map(base => Word(base, :godan))

const forms: List<Text> =
  "かった かけた かけない かける いた いった いる した ない なかった".words().map(form => copy form)

// Each bit of `marks` says whether one of the words is rare.
fn with_mark(word: Word, marks: u32) -> Word {
  at = colliding.find(word) else panic("it's one of the words")
  if ((marks >> at) & 1) == 1 { marked(word) } else { word }
}

test "marks move the rare readings to the end, and change nothing else" (marks: u32) {
  (unmarked, lexicon) = (Lexicon(colliding), Lexicon(colliding.map(word => with_mark(word, marks))))
  for form in forms {
    readings =
      unmarked.unwind(form).map(each => Reading { ..each, word: with_mark(each.word, marks) })
    expect readings.size >= 2
    expect lexicon.unwind(form)
      == readings.filter(each => not each.word.is_rare) + readings.filter(each => each.word.is_rare)
  }
}
