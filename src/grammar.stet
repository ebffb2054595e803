// The table of endings: which class accepts which ending, how it's spelled there, and which class
// comes out. Building and unwinding both read this one table.
//
// Every form is a stem and its class's tail. An ending only ever adds to the stem, and changes the
// class: 書|く, 書かせ|る, 書かせな|い, 書かせなかった|.

// Each example is of 書く, unless it shows another word.
pub type Ending =
  | polite        // 書きます
  | negative      // 書かない
  | past          // 書いた
  | te            // 書いて
  | volitional    // 書こう
  | imperative    // 書け
  | provisional   // 書けば
  | continuative  // 書き

// The class of a word, or of a form that was built from one.
//
// An ending always leads to a class further down this list. That's the order in which Japanese
// stacks its endings, and it's why a word has finitely many forms and no text is slow to unwind.
pub table Class | tail: Str {
  godan_u       | "う"
  godan_ku      | "く"
  godan_gu      | "ぐ"
  godan_su      | "す"
  godan_tsu     | "つ"
  godan_nu      | "ぬ"
  godan_bu      | "ぶ"
  godan_mu      | "む"
  godan_ru      | "る"
  ichidan       | "る"
  suru          | "する"
  kuru          | "くる"
  kuru_kanji    | "来る"
  te            | "て"
  de            | "で"
  negative      | "い"
  masu          | "す"
  masen         | ""
  past          | ""
  closed        | ""  // Nothing more attaches.
}

// How an ending attaches: the stem gains `link` and then `body`, and the form is then of `class`.
// In 書かない the link か comes from the verb's class, and the body な from the ending.
pub data Joint { link: Str, body: Str, class: Class }

fn Joint.new(link: Str, body: Str, class: Class) -> Joint { Joint { link, body, class } }

// Returns none if the class doesn't accept the ending.
pub fn joint(class: Class, ending: Ending) -> Joint? {
  match class {
    :negative => negative_joint(ending)
    :masu | :masen => polite_joint(class, ending)
    else => verb_joint(try verb_links(class), ending)
  }
}

// What a verb's stem gains before each kind of ending, and the class of its te form.
data Links {
  negative: Str,
  continuative: Str,
  te: Str,
  provisional: Str,
  imperative: Str,
  volitional: Str,
  te_class: Class,
}

fn Links.new(
  negative: Str,
  continuative: Str,
  te: Str,
  provisional: Str,
  imperative: Str,
  volitional: Str,
  te_class: Class,
) -> Links {
  Links { negative, continuative, te, provisional, imperative, volitional, te_class }
}

table verb_links(class: Class) -> Links? {
  :godan_u    => Links("わ", "い", "っ", "え", "え", "お", :te)
  :godan_ku   => Links("か", "き", "い", "け", "け", "こ", :te)
  :godan_gu   => Links("が", "ぎ", "い", "げ", "げ", "ご", :de)
  :godan_su   => Links("さ", "し", "し", "せ", "せ", "そ", :te)
  :godan_tsu  => Links("た", "ち", "っ", "て", "て", "と", :te)
  :godan_nu   => Links("な", "に", "ん", "ね", "ね", "の", :de)
  :godan_bu   => Links("ば", "び", "ん", "べ", "べ", "ぼ", :de)
  :godan_mu   => Links("ま", "み", "ん", "め", "め", "も", :de)
  :godan_ru   => Links("ら", "り", "っ", "れ", "れ", "ろ", :te)
  :ichidan    => Links("", "", "", "れ", "ろ", "よ", :te)
  :suru       => Links("し", "し", "し", "すれ", "しろ", "しよ", :te)
  :kuru       => Links("こ", "き", "き", "くれ", "こい", "こよ", :te)
  :kuru_kanji => Links("来", "来", "来", "来れ", "来い", "来よ", :te)
  else        => none
}

table verb_joint(links: Links, ending: Ending) -> Joint? {
  _ | :polite       => Joint(links.continuative, "ま", :masu)
  _ | :negative     => Joint(links.negative, "な", :negative)
  _ | :past         => Joint(links.te, if links.te_class == :de { "だ" } else { "た" }, :past)
  _ | :te           => Joint(links.te, "", links.te_class)
  _ | :volitional   => Joint(links.volitional, "う", :closed)
  _ | :imperative   => Joint(links.imperative, "", :closed)
  _ | :provisional  => Joint(links.provisional, "ば", :closed)
  _ | :continuative => Joint(links.continuative, "", :closed)
}

table negative_joint(ending: Ending) -> Joint? {
  :past         => Joint("かっ", "た", :past)
  :te           => Joint("く", "て", :closed)
  :provisional  => Joint("けれ", "ば", :closed)
  :continuative => Joint("く", "", :closed)
  else          => none
}

table polite_joint(class: Class, ending: Ending) -> Joint? {
  :masu  | :negative   => Joint("せ", "ん", :masen)
  :masu  | :past       => Joint("し", "た", :past)
  :masu  | :te         => Joint("し", "て", :closed)
  :masu  | :volitional => Joint("しょ", "う", :closed)
  :masen | :past       => Joint("でし", "た", :past)
  _      | _           => none
}
