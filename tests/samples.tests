// The words and lists that several test files share. They're written out here, and not read from
// src/, so that a slip in one of its lists fails a test.
import katsuyo { Lexicon, Word }
import unicode
import ./helpers { words_of }

// A word of every class and of every irregular kind, with several whose forms collide.
pub fn words() -> List<Word> {
  var love = Word("愛する", :suru)
  love.list_irregular([:negative], "愛さない")
  love.list_irregular([:potential], "愛せる")
  love.list_irregular([:past], "愛した")  // The same as the regular form.

  words_of(:godan, "かう かく かぐ かす かつ しぬ よぶ よむ かる いく ある なさる")
    + words_of(:ichidan, "かける いる")
    + words_of(:i_adjective, "高い いい ない")
    + [love, Word("する", :suru), Word("くる", :kuru), Word("来る", :kuru)]
    + [Word("静か", :na_adjective), Word("学生", :noun)]
}

pub const statements: List<Text> = ["", "よ", "ね", "ねえ", "よね", "わ", "わよ", "わね"]
pub const questions: List<Text> = ["か", "かね"]

pub const conjunctions: List<Text> = [
  "が", "し", "から", "からね", "けど", "けどね", "けれど", "けれども",
]

pub const na_conjunctions: List<Text> = ["ので", "のでね", "のに", "のにね"]
pub const particles: List<Text> = statements + questions + conjunctions + na_conjunctions

pub const polite_endings: List<Text> = [
  "です", "でした", "でして", "でしょう", "ます", "ました", "まして", "ましょう", "ません",
  "ませんでした",
]

// A search takes longer the longer the longest word is, so this keeps a drawn word to a real size.
pub type Spelling = Text where it.size <= 200

pub fn everyday() -> Lexicon {
  verbs = words_of(:godan, "行く 行う 待つ 休む ある はいる わかる")
    + words_of(:ichidan, "食べる いる くれる")
    + words_of(:suru, "する")
    + words_of(:kuru, "くる 来る")
  others = words_of(:i_adjective, "高い 少ない いい")
    + words_of(:na_adjective, "静か")
    + words_of(:noun, "学生 勉強 休み 東京 コーヒー ん")
  Lexicon(verbs + others)
}

pub fn few_words() -> Lexicon {
  Lexicon([
    Word("食べる", :ichidan),
    Word("いる", :ichidan),
    Word("わかる", :godan),
    Word("する", :suru),
    Word("学生", :noun),
    Word("静か", :na_adjective),
  ])
}

// These two switch a sentence with `few_words`.
pub fn polite(sentence: Str) -> Text { few_words().with_politeness(sentence, :polite) }

pub fn plain(sentence: Str) -> Text { few_words().with_politeness(sentence, :plain) }

// Whether the text is just a polite ending and what may follow one.
pub fn is_polite_close(text: Str) -> Bool {
  (body, _) = unicode.split_suffix_where(text, c => {
    c.is_space() or unicode.is_punctuation_or_symbol(c) or unicode.is_default_ignorable(c)
  })

  polite_endings.any(ending => {
    body.strip_prefix(ending) is some(rest)
      and ["", "の", "もの"].any(no => particles.any(particle => rest == no + particle))
  })
}
