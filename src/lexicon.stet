// A user's words, and the way back from a form to them.
import ./grammar { Class, Ending }
import ./politeness { Politeness }
import ./sentence { CannotSwitch }
import ./word { Stem, Word }

// One way to read a form: `word.build(chain)` gives it.
pub data Reading { word: Word, chain: List<Ending> }

// Holds each word under its root's stem, and again under the stem of each irregular form. Those are
// the stems at which unwinding can stop.
pub type Lexicon { origins: Map<Stem, List<Reading>>, longest_stem: Size }

pub fn Lexicon.new(words: [Word] = []) -> Lexicon {
  var lexicon = Lexicon { origins: Map(), longest_stem: 0 }
  for entry in words { lexicon.add(entry) }
  lexicon
}

// Adding a word twice does nothing. Words that differ in class or irregular forms are both kept.
pub fn Lexicon.add(edit self, entry: Word) {
  if @has(entry) { return }
  @add_origin(entry.root, Reading { word: entry, chain: [] })
  for listing in entry.listings {
    @add_origin(listing.stem, Reading { word: entry, chain: listing.chain })
  }
}

fn Lexicon.add_origin(edit self, stem: Stem, take reading: Reading) {
  @origins.get_or_insert(stem, []).push(reading)
  @longest_stem = max(@longest_stem, stem.text.size)
}

pub fn Lexicon.has(self, entry: Word) -> Bool {
  @origins.get(entry.root) is some(readings) and readings.has(Reading { word: entry, chain: [] })
}

// Returns every word and chain that builds `form`, with the shortest chains first.
pub fn Lexicon.unwind(self, form: Str) -> List<Reading> {
  var readings = List<Reading>()
  for class in Class.all {
    text = form.strip_suffix(class.tail) else continue
    readings.append(@readings_of(Stem { text, class }))
  }

  readings.sort_by(reading => reading.chain.size)
  readings
}

// Returns the sentence with its final word made plain or polite. Any particle and punctuation after
// that word stay as they are.
pub fn Lexicon.with_politeness(self, text: Str, target: Politeness) -> Text fails CannotSwitch {
  sentence.switched(self, text, target)
}

// No form of any of these words has more bytes than this.
internal fn Lexicon.longest_form(self) -> Int { @longest_stem + grammar.longest_suffix }

// Takes off each ending that could have made this stem. Every step moves to an earlier class, so
// the depth doesn't depend on the text.
fn Lexicon.readings_of(self, stem: Stem) -> List<Reading> {
  var readings = copy (@origins.get(stem) else [])
  for (class, ending) in grammar.ways_into(stem.class) {
    joint = grammar.joint(class, ending) else panic("every way into a class is in the table")
    text = joint.detach(stem.text) else continue
    for shorter in @readings_of(Stem { text, class }) {
      chain = shorter.chain + [ending]

      // Where a form is listed, the regular one isn't a form of the word at all.
      if shorter.word.listed(chain) is none { readings.push(Reading { word: shorter.word, chain }) }
    }
  }

  readings
}
