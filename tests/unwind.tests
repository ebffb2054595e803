import katsuyo { Ending, Lexicon, Reading, Word }
import ./helpers { unwound, words_of }
import ./samples

test "a stack unwinds to its base and chain" {
  lexicon = Lexicon([Word("書く", :godan)])
  expect unwound(lexicon, "書く") == ["書く []"]
  expect unwound(lexicon, "書いて") == ["書く [te]"]

  // "Wasn't made to write", or "couldn't make them write".
  expect unwound(lexicon, "書かせられなかった")
    == ["書く [causative, passive, negative, past]", "書く [causative, potential, negative, past]"]
  expect unwound(lexicon, each("", "書", "書った", "読んだ", "書いた。")) == []
}

test "every reading is returned, the shortest chain first" {
  lexicon = Lexicon([
    Word("書く", :godan),
    Word("書ける", :ichidan),
    Word("行く", :godan),
    Word("行う", :godan),
  ])

  expect unwound(lexicon, "書けた") == ["書ける [past]", "書く [potential, past]"]
  expect unwound(lexicon, "行った").sorted() == ["行う [past]", "行く [past]"]
  expect unwound(lexicon, "書けられる").sorted() == ["書ける [passive]", "書ける [potential]"]
}

test "a regular form that an irregular one replaced doesn't unwind" {
  lexicon = Lexicon(words_of(:godan, "行く ある"))
  expect unwound(lexicon, each("行いた", "行いている", "あらない", "あらなかった")) == []
  expect unwound(lexicon, "なかった") == ["ある [negative, past]"]
}

test "a word that's added twice is read once, and homographs are kept apart" {
  words = [Word("きる", :godan), Word("きる", :ichidan), Word("きる", :godan)]
  expect Lexicon(words).unwind("きれば").map(reading => reading.word.class) == [:godan, :ichidan]
}

test "a word is the same whichever of its forms was listed first" {
  var first = Word("愛する", :suru), second = Word("愛する", :suru)
  first.list_irregular([:negative], "愛さない")
  first.list_irregular([:potential], "愛せる")
  second.list_irregular([:potential], "愛せる")
  second.list_irregular([:negative], "愛さない")
  expect Lexicon([first]).has(second)
  expect unwound(Lexicon([first, second]), "愛さない") == ["愛する [negative]"]
}

// Many of these collide with each other, with regular forms and with those built into 行く.
const listable: List<(List<Ending>, Text)> = [
  ([:past], "行った"),
  ([:past], "行いた"),
  ([:te], "行って"),
  ([:negative], "行けない"),
  ([:potential], "行かれる"),
  ([:passive], "行かれる"),
  ([:past, :conditional], "行ったら"),
  ([:negative, :past], "行かなんだ"),
  ([:potential, :negative], "行けない"),
]

test "words are equal just if they have the same forms listed, and are read once each" (
  picks: List<u8>,
  other_picks: List<u8>,
) {
  (word, forms) = with_listings(picks)
  (other, other_forms) = with_listings(other_picks)
  expect (word == other) == (forms == other_forms)

  // The same forms again, each listed just once and in the opposite order.
  var twin = Word("行く", :godan)
  for entry in forms.entry_list().reversed() { twin.list_irregular(entry.key, entry.value) }
  expect twin == word

  lexicon = Lexicon([word, twin, other])
  for (chain, _) in listable {
    readings = lexicon.unwind(word.build(chain))
    expect readings.all(reading => readings.count(each => each == reading) == 1)
  }
}

// 行く with the picked forms listed, and a model of the forms that it then has.
fn with_listings(picks: [u8]) -> (Word, Map<List<Ending>, Text>) {
  var word = Word("行く", :godan), forms = Map<List<Ending>, Text>()
  forms[[:te]] = "行って"
  forms[[:past]] = "行った"
  for pick in picks {
    (chain, form) = listable[Int(pick) % listable.size]
    word.list_irregular(chain, form)
    forms[chain] = form
  }

  (word, forms)
}

// The model builds every form of every word, and looks the text up.
test "unwinding agrees with a list of all the forms" {
  set_time_limit(480s)
  words = samples.words()
  var model = Map<Text, List<Reading>>()
  for word in words {
    for chain in word.chains() {
      model.get_or_insert(word.build(chain), []).push(Reading { word, chain })
    }
  }

  lexicon = Lexicon(words)
  for form, _ in model {
    var clipped = copy form
    _ = clipped.pop()
    for text in [form, clipped] {
      expected = model.get(text) else []
      found = lexicon.unwind(text)
      expect found.size == expected.size and expected.all(reading => found.has(reading))
    }
  }
}
