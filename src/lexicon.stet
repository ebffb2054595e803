// A user's words, and the way back from a form to them.
import ./grammar { Class, Ending }
import ./message { SwitchedMessage }
import ./politeness { Politeness }
import ./sentence { CannotSwitch }
import ./word { Listing, Stem, Word }

// One way to read a form: `word.build(chain)` gives it.
pub data Reading { word: Word, chain: List<Ending> }

// Whether it's a noun or a na-adjective with no ending.
internal fn Reading.is_bare_noun(self) -> Bool {
  @chain.is_empty() and @word.class is :noun | :na_adjective
}

// Holds each word under its root's stem, and again under the stem of each irregular form. Those are
// the stems at which unwinding can stop.
pub type Lexicon { origins: Origins, longest_stem: Size }
  claim every stem: Stem {
    every reading: Reading {
      holds(@origins, stem, reading) == (@has(reading.word) and is_origin(reading, stem))
    }
  }
  claim every stem: Stem {
    if @origins.has(stem) { stem.text.size <= @longest_stem }
  }

type Origins = Map<Stem, List<Reading>>

pub fn Lexicon.new(words: [Word] = []) -> Lexicon {
  claim every entry: Word { result.has(entry) == words.has(entry) }

  var lexicon = Lexicon { origins: Map(), longest_stem: 0 }
  for entry in words { lexicon.add(entry) }

  lexicon
}

// Adding a word twice does nothing. Words that differ in class, mark or irregular forms are kept.
pub fn Lexicon.add(edit self, entry: Word) {
  claim every other: Word { @has(other) == (other == entry or (old self).has(other)) }

  if @has(entry) { return }
  add_origin(edit @origins, entry.root, Reading { word: entry, chain: [] })
  @longest_stem = max(@longest_stem, entry.root.text.size)
  spec with_root = @origins
  for at, listing in entry.listings {
    invariant every stem: Stem {
      every reading: Reading {
        holds(@origins, stem, reading)
          == (holds(with_root, stem, reading)
            or (reading.word == entry
              and entry.listings[..at].has(Listing { chain: reading.chain, stem })))
      }
    }

    invariant every stem: Stem {
      if @origins.has(stem) { stem.text.size <= @longest_stem }
    }

    add_origin(edit @origins, listing.stem, Reading { word: copy entry, chain: listing.chain })
    @longest_stem = max(@longest_stem, listing.stem.text.size)
  }
}

fn add_origin(edit origins: Origins, stem: Stem, reading: Reading) {
  claim every key: Stem {
    every other: Reading {
      holds(origins, key, other)
        == (holds(old origins, key, other) or (key == stem and other == reading))
    }
  }

  claim every key: Stem { origins.has(key) == ((old origins).has(key) or key == stem) }

  origins.get_or_insert(stem, []).push(reading)
}

pub fn Lexicon.has(self, entry: Word) -> Bool {
  @origins.get(entry.root) is some(readings) and readings.has(Reading { word: entry, chain: [] })
}

// Returns every word and chain that builds `form`. Ordinary words come before rare ones, and each
// kind has its shortest chains first.
pub fn Lexicon.unwind(self, form: Str) -> List<Reading> {
  claim every reading: Reading {
    result.has(reading) == (@has(reading.word) and reading.word.spells(reading.chain, form))
  }

  claim every j in 0..result.size {
    every i in 0..j { may_come_before(result[i], result[j]) }
  }

  var readings = List<Reading>()
  for at, class in Class.all {
    invariant every reading: Reading {
      readings.has(reading)
        == (@has(reading.word)
          and reading.word.spells(reading.chain, form)
          and reading.word.class_after(reading.chain) is some(last)
          and Int(last) < at)
    }

    text = form.strip_suffix(class.tail) else continue
    readings.append(@readings_of(Stem { text, class }))
  }

  readings.sort_by(reading => (reading.word.is_rare, reading.chain.size))
  readings
}

// Returns the sentence with its final word made plain or polite. Any particle and punctuation after
// that word stay as they are.
pub fn Lexicon.with_politeness(self, text: Str, target: Politeness) -> Text fails CannotSwitch {
  claim if succeeds { sentence.is_only_switch(self, text, result, target) }
  claim if fails refusal { sentence.is_refusal(self, text, refusal, target) }
  claim never panics except ["deep recursion"]
  claim terminates

  sentence.switched(self, text, target)
}

// Makes each sentence of a message plain or polite, and reports those that it leaves as written.
pub fn Lexicon.switch_message(self, text: Str, target: Politeness) -> SwitchedMessage {
  claim message.is_switch(self, text, result, target)
  claim never panics except ["deep recursion"]
  claim terminates

  message.switched(self, text, target)
}

// Each noun or na-adjective that has this base.
internal fn Lexicon.nouns(self, base: Str) -> List<Reading> {
  claim every reading: Reading {
    result.has(reading)
      == (@has(reading.word) and reading.is_bare_noun() and reading.word.base == base)
  }

  nouns = @origins.get(Stem { text: base, class: :noun }) else []
  adjectives = @origins.get(Stem { text: base, class: :na_adjective }) else []
  (nouns + adjectives).filter(reading => reading.is_bare_noun())
}

// No noun or na-adjective has more bytes than this.
internal fn Lexicon.longest_noun(self) -> Size {
  claim every reading: Reading {
    if @has(reading.word) and reading.is_bare_noun() { reading.word.base.size <= result }
  }

  @longest_stem
}

// No form of any of these words has more bytes than this.
internal fn Lexicon.longest_form(self) -> Int {
  claim every reading: Reading {
    every form: Text {
      if @has(reading.word) and reading.word.spells(reading.chain, form) { form.size <= result }
    }
  }

  prove every reading: Reading {
    if @has(reading.word) and reading.word.class_after(reading.chain) is some(class) {
      reading.word.stem_text(reading.chain).size + grammar.longest_after(class)
        <= @longest_stem + grammar.longest_suffix
    }
  } by {
    stem_fits(self, reading.word, reading.chain)
  }

  @longest_stem + grammar.longest_suffix
}

// A stem is a root or a listed one, and then the endings that were attached to that.
proof fn stem_fits(words: Lexicon, entry: Word, chain: List<Ending>) {
  claim if words.has(entry) and entry.class_after(chain) is some(class) {
    entry.stem_text(chain).size + grammar.longest_after(class)
      <= words.longest_stem + grammar.longest_suffix
  }

  decreases chain.size

  if not words.has(entry) { return }
  if chain.size == 0 or entry.listed_text(chain) is not none { return }

  shorter = chain[..chain.size - 1]
  stem_fits(words, entry, shorter)
  before = entry.class_after(shorter) else return
  grammar.ending_fits(before, chain[chain.size - 1])
}

// Takes off each ending that could have made this stem. Every step moves to an earlier class, so
// the depth doesn't depend on the text.
fn Lexicon.readings_of(self, stem: Stem) -> List<Reading> {
  claim every reading: Reading {
    result.has(reading) == (@has(reading.word) and reading.word.reaches(reading.chain, stem))
  }

  claim terminates
  decreases (Int(stem.class), 1)

  var readings = copy (@origins.get(stem) else [])
  ways = grammar.ways_into(stem.class)
  for at, (class, ending) in ways {
    invariant every reading: Reading {
      readings.has(reading)
        == (@has(reading.word)
          and reading.word.reaches(reading.chain, stem)
          and (is_origin(reading, stem)
            or (last_step(reading) is some(way) and ways[..at].has(way))))
    }

    // allow(deep-input): each level is an earlier class, whatever the text.
    readings.append(@readings_by(stem, class, ending))
  }

  readings
}

// The readings in which the stem comes from attaching `ending` to `class` in the regular way.
fn Lexicon.readings_by(self, stem: Stem, class: Class, ending: Ending) -> List<Reading> {
  proved require grammar.next_class(class, ending) == stem.class
  claim every reading: Reading {
    result.has(reading) == (@has(reading.word) and comes_by(reading, stem, class, ending))
  }

  claim terminates
  decreases (Int(stem.class), 0)

  joint = grammar.joint(class, ending) else panic("every way into a class is in the table")
  prove grammar.added_text(class, ending) == joint.infix.bytes + joint.body.bytes
  text = joint.detach(stem.text) else return []
  extended(@readings_of(Stem { text, class }), ending)
}

// Adds the ending to each chain. Where a form is listed, the regular one isn't a form of the word
// at all, so it's left out.
fn extended(readings: [Reading], ending: Ending) -> List<Reading> {
  claim every reading: Reading { result.has(reading) == extends(reading, readings, ending) }

  var longer = List<Reading>()
  for shorter in readings {
    chain = shorter.chain + [ending]
    if shorter.word.listed(chain) is none { longer.push(Reading { word: shorter.word, chain }) }
  }

  longer
}

// The claims are written in these terms.

spec fn holds(origins: Origins, stem: Stem, reading: Reading) -> Bool {
  origins.get(stem) is some(readings) and readings.has(reading)
}

spec fn may_come_before(first: Reading, second: Reading) -> Bool {
  if first.word.is_rare != second.word.is_rare { return second.word.is_rare }
  first.chain.size <= second.chain.size
}

// Whether `stem` is the reading's root or a stem that's listed for it.
spec fn is_origin(reading: Reading, stem: Stem) -> Bool {
  reading.word.reaches(reading.chain, stem)
    and (reading.chain.size == 0 or reading.word.listed_text(reading.chain) is not none)
}

// The reading's last ending, and the class that it attached to.
spec fn last_step(reading: Reading) -> (Class, Ending)? {
  ending = try reading.chain.last()
  (try reading.word.class_after(reading.chain[..reading.chain.size - 1]), ending)
}

spec fn extends(reading: Reading, readings: [Reading], ending: Ending) -> Bool {
  reading.chain.last() == ending
    and reading.word.listed_text(reading.chain) is none
    and readings.has(Reading { word: reading.word, chain: reading.chain[..reading.chain.size - 1] })
}

spec fn comes_by(reading: Reading, stem: Stem, class: Class, ending: Ending) -> Bool {
  reading.word.reaches(reading.chain, stem)
    and not is_origin(reading, stem)
    and last_step(reading) == (class, ending)
}
