// Finds the polite ending that closes a sentence. Its pieces are spelled like many short words.
import ./closing_marks { split_marks }
import ./particles { final_particles }

const polite_endings: List<Text> = [
  "です", "でした", "でして", "でしょう", "ます", "ました", "まして", "ましょう", "ません",
  "ませんでした",
]

// How a polite sentence ends, before any final particle.
const polite_closes: List<Text> =
  polite_endings.flat_map(ending => [copy ending, "{ending}の", "{ending}もの"])

// Where the polite ending starts that closes the sentence. For ませんでした, that's at its ま.
pub fn polite_start(sentence: Str) -> Size? {
  claim every at: Int {
    is_in_polite_close(sentence, at) == (result is some(start) and start <= at)
  }

  (body, _) = split_marks(sentence)
  var first: Size? = none
  for done, (particle, _) in final_particles {
    invariant every at: Int {
      (first is some(start) and start <= at) == any follower in final_particles[..done] {
        any close in polite_closes { closes_by(body, close, follower.0, at) }
      }
    }

    front = body.strip_suffix(particle) else continue
    spec before = first
    for tried, close in polite_closes {
      invariant every at: Int {
        (first is some(start) and start <= at)
          == ((before is some(earlier) and earlier <= at)
            or any other in polite_closes[..tried] { closes_by(body, other, particle, at) })
      }

      rest = front.strip_suffix(close) else continue
      first = min(first else rest.size, rest.size)
    }
  }

  first
}

// The claims are written in these terms.

// Whether a polite ending closes the sentence, and starts no later than `at`.
pub spec fn is_in_polite_close(sentence: Str, at: Int) -> Bool {
  opaque
  (body, _) = split_marks(sentence)
  any follower in final_particles {
    any close in polite_closes { closes_by(body, close, follower.0, at) }
  }
}

// Whether the text ends in `close` and then `particle`, and those start no later than `at`.
spec fn closes_by(text: [u8], close: [u8], particle: [u8], at: Int) -> Bool {
  text.ends_with(particle)
    and text[..text.size - particle.size].ends_with(close)
    and text.size - particle.size - close.size <= at
}
