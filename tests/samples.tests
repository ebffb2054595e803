import katsuyo { Ending, Word, WordClass }

pub fn words_of(class: WordClass, bases: Str) -> List<Word> {
  bases.words().map(base => Word(base, class))
}

pub fn marked(take word: Word) -> Word {
  word.mark_rare()
  word
}

pub fn rare(base: Str, class: WordClass) -> Word { marked(Word(base, class)) }

// A word of every class and of every irregular kind, with several whose forms collide.
pub fn words() -> List<Word> {
  var love = Word("愛する", :suru)
  love.list_irregular([:negative], "愛さない")
  love.list_irregular([:potential], "愛せる")
  love.list_irregular([:past], "愛した")  // The same as the regular form.

  "かう かく かぐ かす かつ しぬ よぶ よむ かる いく ある なさる".words()
      .map(base => Word(base, :godan))
    + "かける いる".words().map(base => Word(base, :ichidan))
    + "高い いい ない".words().map(base => Word(base, :i_adjective))
    + [love, Word("する", :suru), Word("くる", :kuru), Word("来る", :kuru)]
    + [Word("静か", :na_adjective), Word("学生", :noun)]
}

// Follows the picks through the endings that each form accepts.
pub fn chain_of(word: Word, picks: [u8]) -> List<Ending> {
  var chain = List<Ending>()
  for pick in picks {
    accepted = Ending.all.filter(ending => builds(word, chain + [ending]))
    if accepted.is_empty() { break }
    chain.push(accepted[Int(pick) % accepted.size])
  }

  chain
}

fn builds(word: Word, chain: [Ending]) -> Bool {
  _ = word.build(chain) catch _ { return false }
  true
}
