import katsuyo { CannotSwitch, Lexicon, Politeness, Word, WordClass }
import ./samples

// Random text is never Japanese, so texts are put together from these.
const pieces: List<Text> = "か いく ゆく ある なさる くれる いい ない 問う する くる 学生 です ます た て で は よ ？ 。 a".words()
  .map(piece => copy piece)

fn text_of(picks: [u8]) -> Text { picks.map(pick => pieces[Int(pick) % pieces.size]).join("") }

test "any base is refused, or builds itself and unwinds to itself" (
  picks: List<u8>,
  class: WordClass,
) {
  base = text_of(picks)
  word = Word(base, class) catch _ { return }
  expect word.build([]) == base
  expect Lexicon([word]).unwind(base).any(reading => reading.chain.is_empty())
}

test "any sentence is refused, or keeps what surrounds it" (picks: List<u8>, target: Politeness) {
  switched = Lexicon(samples.words())
      .with_politeness("「{text_of(picks)}」", target) catch CannotSwitch(_) {
    return
  }

  expect switched.starts_with("「") and switched.ends_with("」")
}
