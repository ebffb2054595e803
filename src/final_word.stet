// Finds every known word that could be a sentence's final one.
import ./closing_marks { split_marks }
import ./lexicon { Lexicon, Reading }
import ./particles { Role, can_precede, final_particles, role_of_marks }
import ./polite_close { is_in_polite_close, polite_start }
import ./short_words { is_alone, stands_alone }
import ./text_end { ends_in, readings_at_end }

// The final word is `sentence[start..end]`.
pub data FinalWord { start: Size, end: Size, role: Role, reading: Reading }

// Every way to read the sentence's end as a word, a particle and punctuation. Each particle is
// tried, and so is none, since the か of 静か only looks like one.
pub fn final_words(words: Lexicon, sentence: Str) -> List<FinalWord> {
  claim every each: FinalWord { result.has(each) == is_final(words, sentence, each) }
  claim every each in result { is_in(sentence, each) }
  claim every each in result { not is_in_polite_close(sentence, each.start) }

  (body, marks) = split_marks(sentence)
  var found = List<FinalWord>()
  for at, (particle, usual_role) in final_particles {
    invariant every each: FinalWord {
      found.has(each)
        == any done in final_particles[..at] { is_before(words, sentence, each, done) }
    }

    front = body.strip_suffix(particle) else continue
    role = if particle.is_empty() { role_of_marks(marks) } else { usual_role }
    found.append(words_at_end(words, front, role))
  }

  found.append(nouns_among_marks(words, sentence))

  // The した of 500円でした and the の of 行きますの only look like words.
  if polite_start(sentence) is some(limit) { found.retain(each => each.start < limit) }
  found
}

// The words that the text can end in, when what follows it has this role.
fn words_at_end(words: Lexicon, text: Str, role: Role) -> List<FinalWord> {
  claim every each: FinalWord {
    result.has(each) == (each.end == text.size and each.role == role and is_word(words, text, each))
  }

  var found = List<FinalWord>()
  readings = readings_at_end(words, text) + copulas_as_na(words, text, role)
  for at, (start, reading) in readings {
    invariant every each: FinalWord {
      found.has(each)
        == (each.end == text.size
          and each.role == role
          and is_word(words, text, each)
          and readings[..at].has((each.start, each.reading)))
    }

    if can_precede(reading, role) and stands_alone(words, text[..start], reading) {
      found.push(FinalWord { start, end: text.size, role, reading })
    }
  }

  found
}

// Reads the な of 学生なので as the だ that it stands for.
fn copulas_as_na(words: Lexicon, text: Str, role: Role) -> List<(Size, Reading)> {
  claim every each: (Size, Reading) {
    result.has(each) == (role == :na_conjunction and ends_in_na(words, text, each.0, each.1))
  }

  if role != :na_conjunction { return [] }
  front = text.strip_suffix("な") else return []
  readings_at_end(words, front + "だ").filter(((_, reading)) => reading.chain == [:copula])
}

// The final nouns whose last characters only look like closing marks, as those of C++ do. They're
// looked up, since unwinding at each of many marks would be slow.
fn nouns_among_marks(words: Lexicon, sentence: Str) -> List<FinalWord> {
  claim every each: FinalWord { result.has(each) == is_among_marks(words, sentence, each) }

  (body, _) = split_marks(sentence)
  longest = words.longest_noun()
  var found = List<FinalWord>()
  for end in body.size + 1..min(sentence.size, body.size + longest) + 1 {
    invariant every each: FinalWord {
      found.has(each) == (each.end < end and is_among_marks(words, sentence, each))
    }

    for start in max(0, end - longest)..body.size + 1 {
      invariant every each: FinalWord {
        found.has(each)
          == ((each.end < end or (each.end == end and each.start < start))
            and is_among_marks(words, sentence, each))
      }

      base = sentence.slice(start, end) else continue  // That's the middle of a character.
      found.append(words.nouns(base).map(reading => {
        FinalWord { start, end, role: role_of_marks(sentence[end..]), reading }
      }))
    }
  }

  found
}

// The claims are written in these terms. Some require a size that every real text has, which saves
// the prover from looking inside them at each use.

// Whether the word lies on whole characters of the sentence, and accepts its chain.
pub spec fn is_in(sentence: [u8], found: FinalWord) -> Bool {
  found.start <= found.end <= sentence.size
    and sentence.is_boundary(found.start)
    and sentence.is_boundary(found.end)
    and found.reading.word.class_after(found.reading.chain) is not none
}

pub spec fn has_final_word(words: Lexicon, sentence: Str) -> Bool {
  require sentence.size <= Size.max_items()

  any found: FinalWord { is_final(words, sentence, found) }
}

// Whether nothing follows the word but one of the final particles, or none, and closing marks, and
// it starts before any polite ending that closes the sentence.
pub spec fn is_final(words: Lexicon, sentence: Str, found: FinalWord) -> Bool {
  require sentence.size <= Size.max_items()

  not is_in_polite_close(sentence, found.start)
    and ((any follower in final_particles { is_before(words, sentence, found, follower) })
      or is_among_marks(words, sentence, found))
}

spec fn is_before(words: Lexicon, sentence: Str, found: FinalWord, follower: (Text, Role)) -> Bool {
  (particle, role) = follower
  (body, marks) = split_marks(sentence)
  found.end + particle.size == body.size
    and body.bytes.ends_with(particle)
    and found.role == (if particle.size == 0 { role_of_marks(marks) } else { role })
    and is_word(words, sentence, found)
}

// Whether the text has that form of a known word there, and it isn't just the end of another word.
spec fn is_word(words: Lexicon, text: Str, found: FinalWord) -> Bool {
  found.end <= text.size
    and (ends_in(words, text.bytes[..found.end], found.start, found.reading)
      or (found.role == :na_conjunction
        and ends_in_na(words, text.bytes[..found.end], found.start, found.reading)))
    and can_precede(found.reading, found.role)
    and is_alone(words, text[..found.start], found.reading)
}

// Whether the text would end in that noun's or na-adjective's plain form, if its last な were だ.
spec fn ends_in_na(words: Lexicon, text: [u8], start: Int, reading: Reading) -> Bool {
  reading.chain == [:copula]
    and text.ends_with("な")
    and ends_in(words, text[..text.size - "な".size] + "だ".bytes, start, reading)
}

// Whether it's a bare noun that takes the first of the closing marks for its own.
spec fn is_among_marks(words: Lexicon, sentence: Str, found: FinalWord) -> Bool {
  (body, _) = split_marks(sentence)
  found.start <= body.size < found.end <= sentence.size
    and sentence.is_boundary(found.start)
    and sentence.is_boundary(found.end)
    and words.has(found.reading.word)
    and found.reading.is_bare_noun()
    and found.reading.word.base.bytes == sentence.bytes[found.start..found.end]
    and found.role == role_of_marks(sentence[found.end..])
}
