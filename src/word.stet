// A word, and the forms that are built from it.
import ./grammar { Class, Ending }

// The conjugation classes that a dictionary gives.
pub type WordClass =
  | godan         // 書く, 帰る
  | ichidan       // 食べる, 見る
  | suru          // する, 勉強する
  | kuru          // 来る, 持ってくる
  | i_adjective   // 高い
  | na_adjective  // 静か, without な or だ
  | noun          // 学生

// A form without its class's tail.
pub data Stem { text: Text, class: Class }

pub type Word { pub readonly base: Text, pub readonly class: WordClass, root: Stem }

pub Word is Equal

// The base isn't the dictionary form of a word of that class.
pub data InvalidBase { base: Text, class: WordClass }

pub InvalidBase is Shown {
  fn text(self) -> Text {
    "\"{@base}\" isn't a dictionary form of the class {@class.name}"
  }
}

// The ending at `position` in the chain can't attach to `form`, which the ones before it built.
pub data NotAccepted { form: Text, ending: Ending, position: Size }

pub NotAccepted is Shown {
  fn text(self) -> Text { "{@form} doesn't accept the ending {@ending.name}" }
}

pub fn Word.new(base: Str, class: WordClass) -> Word fails InvalidBase {
  root = root_of(base, class) else fail InvalidBase { base, class }
  Word { base, class, root }
}

// Attaches each ending in turn. An empty chain builds the base.
pub fn Word.build(self, chain: [Ending]) -> Text fails NotAccepted { @stem(chain).form() }

fn Word.stem(self, chain: [Ending]) -> Stem fails NotAccepted {
  var stem = @root
  for position, ending in chain {
    joint = grammar.joint(stem.class, ending)
      else fail NotAccepted { form: stem.form(), ending, position }
    stem = Stem { text: stem.text + joint.link + joint.body, class: joint.class }
  }

  stem
}

fn Stem.form(self) -> Text { @text + @class.tail }

fn root_of(base: Str, word_class: WordClass) -> Stem? {
  class =
    try Class.all.first_where(class => is_in(class, word_class) and base.ends_with(class.tail))
  text = try base.strip_suffix(class.tail)

  // Only する and 来る are all tail. A bare る would have the empty text as one of its forms.
  if text.is_empty() and word_class is not :suru | :kuru { return none }
  Stem { text, class }
}

table is_in(class: Class, word_class: WordClass) -> Bool {
  :godan_u or :godan_ku or :godan_gu or :godan_su or :godan_tsu | :godan => true
  :godan_nu or :godan_bu or :godan_mu or :godan_ru | :godan => true
  :ichidan             | :ichidan                           => true
  :suru                | :suru                              => true
  :kuru or :kuru_kanji | :kuru                              => true
  :i_adjective         | :i_adjective                       => true
  :na_adjective        | :na_adjective                      => true
  :noun                | :noun                              => true
  _                    | _                                  => false
}
