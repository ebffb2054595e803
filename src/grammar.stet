// The table of endings: which class accepts which ending, how it's spelled there, and which class
// comes out. Building and unwinding both read this one table.
//
// Every form is a stem and its class's tail. An ending only ever adds to the stem, and changes the
// class: 書|く, 書かせ|る, 書かせな|い, 書かせなかった|.

// Each example is of 書く, unless it shows another word.
pub type Ending =
  | polite           // 書きます
  | negative         // 書かない
  | past             // 書いた
  | te               // 書いて
  | volitional       // 書こう
  | imperative       // 書け
  | provisional      // 書けば
  | continuative     // 書き, 高く, 静かに
  | conditional      // 書いたら, after `past`
  | representative   // 書いたり, after `past`
  | presumptive      // 書くだろう
  | copula           // 静かだ
  | attributive      // 静かな
  | casual_negative  // 静かじゃない

// The class of a word, or of a form that was built from one.
//
// An ending always leads to a class further down this list. That's the order in which Japanese
// stacks its endings, and it's why a word has finitely many forms and no text is slow to unwind.
pub table Class   | tail: Str {
  godan_u         | "う"
  godan_ku        | "く"
  godan_gu        | "ぐ"
  godan_su        | "す"
  godan_tsu       | "つ"
  godan_nu        | "ぬ"
  godan_bu        | "ぶ"
  godan_mu        | "む"
  godan_ru        | "る"
  ichidan         | "る"
  suru            | "する"
  kuru            | "くる"
  kuru_kanji      | "来る"
  i_adjective     | "い"
  na_adjective    | ""
  noun            | ""
  te              | "て"
  de              | "で"
  negative        | "い"
  double_negative | "い"
  masu            | "す"
  desu            | "です"
  adjective_desu  | "いです"
  masen           | ""
  past            | ""
  adjective_past  | ""
  polite_past     | ""
  presumptive     | "だろう"
  closed          | ""  // Nothing more attaches.
}

// How an ending attaches: the stem gains `link` and then `body`, and the form is then of `class`.
// In 書かない the link か comes from the verb's class, and the body な from the ending.
pub data Joint { link: Str, body: Str, class: Class }

fn Joint.new(link: Str, body: Str, class: Class) -> Joint { Joint { link, body, class } }

// Returns none if the class doesn't accept the ending.
pub fn joint(class: Class, ending: Ending) -> Joint? {
  match class {
    :i_adjective | :negative | :double_negative => adjective_joint(class, ending)
    :na_adjective | :noun => noun_joint(class, ending)
    :masu | :desu | :adjective_desu | :masen => polite_joint(class, ending)
    :past | :adjective_past | :polite_past | :presumptive => closing_joint(class, ending)
    else => verb_joint(class, try verb_links(class), ending)
  }
}

// What a verb's stem gains before each kind of ending, and the class of its te form.
data Links {
  negative: Str,
  continuative: Str,
  te: Str,
  provisional: Str,
  imperative: Str,
  volitional: Str,
  te_class: Class,
}

fn Links.new(
  negative: Str,
  continuative: Str,
  te: Str,
  provisional: Str,
  imperative: Str,
  volitional: Str,
  te_class: Class,
) -> Links {
  Links { negative, continuative, te, provisional, imperative, volitional, te_class }
}

table verb_links(class: Class) -> Links? {
  :godan_u    => Links("わ", "い", "っ", "え", "え", "お", :te)
  :godan_ku   => Links("か", "き", "い", "け", "け", "こ", :te)
  :godan_gu   => Links("が", "ぎ", "い", "げ", "げ", "ご", :de)
  :godan_su   => Links("さ", "し", "し", "せ", "せ", "そ", :te)
  :godan_tsu  => Links("た", "ち", "っ", "て", "て", "と", :te)
  :godan_nu   => Links("な", "に", "ん", "ね", "ね", "の", :de)
  :godan_bu   => Links("ば", "び", "ん", "べ", "べ", "ぼ", :de)
  :godan_mu   => Links("ま", "み", "ん", "め", "め", "も", :de)
  :godan_ru   => Links("ら", "り", "っ", "れ", "れ", "ろ", :te)
  :ichidan    => Links("", "", "", "れ", "ろ", "よ", :te)
  :suru       => Links("し", "し", "し", "すれ", "しろ", "しよ", :te)
  :kuru       => Links("こ", "き", "き", "くれ", "こい", "こよ", :te)
  :kuru_kanji => Links("来", "来", "来", "来れ", "来い", "来よ", :te)
  else        => none
}

table verb_joint(class: Class, links: Links, ending: Ending) -> Joint? {
  _ | _ | :polite       => Joint(links.continuative, "ま", :masu)
  _ | _ | :negative     => Joint(links.negative, "な", :negative)
  _ | _ | :past         => Joint(links.te, if links.te_class == :de { "だ" } else { "た" }, :past)
  _ | _ | :te           => Joint(links.te, "", links.te_class)
  _ | _ | :volitional   => Joint(links.volitional, "う", :closed)
  _ | _ | :imperative   => Joint(links.imperative, "", :closed)
  _ | _ | :provisional  => Joint(links.provisional, "ば", :closed)
  _ | _ | :continuative => Joint(links.continuative, "", :closed)
  _ | _ | :presumptive  => Joint(class.tail, "", :presumptive)
  _ | _ | _             => none
}

table adjective_joint(class: Class, ending: Ending) -> Joint? {
  :negative or :double_negative | :polite       => Joint("い", "です", :closed)
  _                             | :polite       => Joint("", "", :adjective_desu)
  :double_negative              | :negative     => none
  :negative                     | :negative     => Joint("く", "な", :double_negative)
  _                             | :negative     => Joint("く", "な", :negative)
  _                             | :past         => Joint("かっ", "た", :adjective_past)
  _                             | :te           => Joint("く", "て", :closed)
  _                             | :provisional  => Joint("けれ", "ば", :closed)
  _                             | :continuative => Joint("く", "", :closed)
  _                             | :presumptive  => Joint("い", "", :presumptive)
  _                             | _             => none
}

table noun_joint(class: Class, ending: Ending) -> Joint? {
  _             | :copula          => Joint("", "だ", :closed)
  _             | :polite          => Joint("", "", :desu)
  _             | :negative        => Joint("では", "な", :negative)
  _             | :casual_negative => Joint("じゃ", "な", :negative)
  _             | :past            => Joint("だっ", "た", :past)
  _             | :te              => Joint("", "で", :closed)
  _             | :provisional     => Joint("", "なら", :closed)
  _             | :presumptive     => Joint("", "", :presumptive)
  :na_adjective | :continuative    => Joint("", "に", :closed)
  :na_adjective | :attributive     => Joint("", "な", :closed)
  _             | _                => none
}

table polite_joint(class: Class, ending: Ending) -> Joint? {
  :masu           | :negative        => Joint("せ", "ん", :masen)
  :masu           | :past            => Joint("し", "た", :polite_past)
  :masu           | :te              => Joint("し", "て", :closed)
  :masu           | :volitional      => Joint("しょ", "う", :closed)
  :desu           | :negative        => Joint("では", "ありません", :masen)
  :desu           | :casual_negative => Joint("じゃ", "ありません", :masen)
  :adjective_desu | :negative        => Joint("く", "ありません", :masen)
  :desu or :masen | :past            => Joint("でし", "た", :polite_past)
  _               | _                => none
}

table closing_joint(class: Class, ending: Ending) -> Joint? {
  :past or :adjective_past or :polite_past | :conditional    => Joint("", "ら", :closed)
  :past or :adjective_past                 | :representative => Joint("", "り", :closed)
  :past or :adjective_past                 | :presumptive    => Joint("", "", :presumptive)
  :adjective_past                          | :polite         => Joint("", "です", :closed)
  :presumptive                             | :polite         => Joint("でしょ", "う", :closed)
  _                                        | _               => none
}
