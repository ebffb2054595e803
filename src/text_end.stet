// Finds the known forms that a text ends in. Japanese has no spaces, so ever shorter ends of the
// text are unwound.
import ./lexicon { Lexicon, Reading }

// Every reading of every suffix of the text, with where that suffix starts.
pub fn readings_at_end(words: Lexicon, text: Str) -> List<(Size, Reading)> {
  claim every each: (Size, Reading) { result.has(each) == ends_in(words, text, each.0, each.1) }

  var found = List<(Size, Reading)>()
  for start in max(0, text.size - words.longest_form())..text.size {
    invariant every each: (Size, Reading) {
      found.has(each) == (each.0 < start and ends_in(words, text, each.0, each.1))
    }

    form = text.slice(start, text.size) else continue  // That's the middle of a character.
    readings = words.unwind(form)
    for at, reading in readings {
      invariant every each: (Size, Reading) {
        found.has(each)
          == ((each.0 < start and ends_in(words, text, each.0, each.1))
            or (each.0 == start and readings[..at].has(each.1)))
      }

      found.push((start, reading))
    }
  }

  found
}

// The claims are written in these terms.

pub spec fn ends_in(words: Lexicon, text: [u8], start: Int, reading: Reading) -> Bool {
  0 <= start < text.size
    and text.is_boundary(start)
    and words.has(reading.word)
    and reading.word.spells(reading.chain, text[start..])
}
