// The particles that may follow the final word. The claims take their list as given, so these tests
// try each of them.
import katsuyo { CannotSwitch, Lexicon, Word, WordClass }
import ./samples {
  conjunctions, everyday, na_conjunctions, particles, plain, polite, questions, statements,
}

test "each final particle may follow the word" {
  particle = each(particles)
  expect polite("パンを食べた{particle}。") == "パンを食べました{particle}。"
  expect plain("パンを食べました{particle}。") == "パンを食べた{particle}。"
}

test "no other particle may, and nor may two" {
  particle = each("ぞ", "な", "のでよ", "かよ", "よ、ね")
  expect plain("パンを食べました{particle}。") fails CannotSwitch.unknown_word
}

test "any particle but a conjunction may follow a bare noun or ないで" {
  (before, after) =
    each(("学生", "学生です"), ("静か", "静かです"), ("食べないで", "食べないでください"))
  for particle in statements + questions { expect polite(before + particle) == after + particle }
}

test "any particle but a conjunction may follow a te form, in both of its choices" {
  for particle in statements + questions {
    expect polite("食べて{particle}") fails CannotSwitch.ambiguous([
      "食べてください{particle}",
      "食べまして{particle}",
    ])
  }
}

test "a conjunction doesn't follow a bare noun, a te form or ないで" {
  before = each("学生", "静か", "食べて", "食べないで")
  for particle in conjunctions.filter(other => other != "し") + na_conjunctions {
    expect polite(before + particle) fails CannotSwitch.unknown_word
  }

  // Here し is also a form of する, so this lexicon leaves that out.
  lexicon = Lexicon([Word("食べる", :ichidan), Word("学生", :noun), Word("静か", :na_adjective)])
  expect lexicon.with_politeness("{before}し", :polite) fails CannotSwitch.unknown_word
}

test "から after a noun or a te form doesn't follow a predicate" {
  expect everyday()
    .with_politeness(each("東京から。", "食べてから。"), :polite) fails CannotSwitch.unknown_word
}

const words: List<Word> = samples.words()

// A word of the class that's spelled as the particle, and as each start of it.
fn spelled_as_starts_of(particle: Str, class: WordClass) -> List<Word> {
  kana = particle.char_list().map(c => "{c}")
  List.filled_by(kana.size, last => Word(kana[..=last].join(""), class))
}

test "a polite word is made plain before each particle, whatever is spelled like that particle" {
  particle = each(particles)
  lexicon =
    Lexicon(words + spelled_as_starts_of(particle, each(WordClass.noun, WordClass.na_adjective)))
  for word in words {
    past = word.with_politeness([:past], :polite) else panic("a past has a polite form")
    expect lexicon.with_politeness("、{word.build(past)}{particle}。", :plain)
      == "、{word.build([:past])}{particle}。"
  }
}
