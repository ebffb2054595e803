// The table of endings: which class accepts which ending, how it's spelled there, and which class
// comes out. Building and unwinding both read this one table.
//
// Every form is a stem and its class's tail. An ending only ever adds to the stem, and changes the
// class: 書|く, 書かせ|る, 書かせな|い, 書かせなかった|.

// Each example is of 書く, unless it shows another word.
pub type Ending =
  | polite                   // 書きます
  | negative                 // 書かない
  | past                     // 書いた
  | te                       // 書いて
  | volitional               // 書こう
  | imperative               // 書け
  | provisional              // 書けば
  | continuative             // 書き, 高く, 静かに
  | conditional              // 書いたら, after `past`
  | representative           // 書いたり, after `past`
  | presumptive              // 書くだろう
  | copula                   // 静かだ
  | attributive              // 静かな
  | casual_negative          // 静かじゃない
  | causative                // 書かせる
  | passive                  // 書かれる
  | short_causative_passive  // 書かされる
  | potential                // 書ける, 食べられる
  | casual_potential         // 食べれる
  | excessive                // 書きすぎる
  | desiderative             // 書きたい
  | progressive              // 書いている, after `te`
  | casual_progressive       // 書いてる, after `te`
  | completive               // 書いてしまう, after `te`
  | casual_completive        // 書いちゃう, after `te`
  | preparatory              // 書いておく, after `te`
  | attemptive               // 書いてみる, after `te`
  | without                  // 書かないで, after `negative`

// The class of a word, or of a form that was built from one.
//
// An ending always leads to a class further down this list. That's the order in which Japanese
// stacks its endings, and it's why a word has finitely many forms and no text is slow to unwind.
pub table Class    | tail: Str {
  godan_u          | "う"
  godan_ku         | "く"
  godan_gu         | "ぐ"
  godan_su         | "す"
  godan_tsu        | "つ"
  godan_nu         | "ぬ"
  godan_bu         | "ぶ"
  godan_mu         | "む"
  godan_ru         | "る"
  ichidan          | "る"
  suru             | "する"
  kuru             | "くる"
  kuru_kanji       | "来る"
  i_adjective      | "い"
  na_adjective     | ""
  noun             | ""
  causative        | "る"
  passive          | "る"
  potential        | "る"
  excessive        | "る"
  te               | "て"
  de               | "で"
  helper_u         | "う"  // てしまう
  helper_ku        | "く"  // ておく
  helper_ru        | "る"  // てみる
  helper_te        | "て"
  progressive      | "る"
  helper_potential | "る"  // ておける, ていられる
  desiderative     | "い"
  verb_negative    | "い"
  last_te          | "て"  // ていて
  without          | "で"
  negative         | "い"
  double_negative  | "い"
  masu             | "す"
  desu             | "です"
  adjective_desu   | "いです"
  masen            | ""
  past             | ""
  adjective_past   | ""
  polite_past      | ""
  presumptive      | "だろう"
  closed           | ""  // Nothing more attaches.
}

// Whether a dictionary form can be of this class.
pub spec fn is_root(class: Class) -> Bool { Int(class) <= Int(Class.noun) }

// How an ending attaches: the stem gains `infix` and then `body`, and the form is then of `class`.
// In 書かない the infix か comes from the verb's class, and the body な from the ending.
pub data Joint { infix: Str, body: Str, class: Class }

fn Joint.new(infix: Str, body: Str, class: Class) -> Joint { Joint { infix, body, class } }

pub fn Joint.attach(self, stem: Str) -> Text { stem + @infix + @body }

pub fn Joint.detach(self, stem: Str) -> Str? {
  claim if result is some(rest) {
    stem.bytes == rest.bytes + @infix.bytes + @body.bytes
  } else {
    not stem.bytes.ends_with(@infix.bytes + @body.bytes)
  }

  (try stem.strip_suffix(@body)).strip_suffix(@infix)
}

// Returns each class and ending whose joint leads to `class`.
pub fn ways_into(class: Class) -> [(Class, Ending)] {
  claim are_ways_into(result, class)

  reverse_table.ways[Int(class)]
}

// The table of endings, indexed by the class that comes out.
type ReverseTable { ways: List<List<(Class, Ending)>> }
  claim @ways.size == Class.all.size
  claim every class: Class { are_ways_into(@ways[Int(class)], class) }

const reverse_table: ReverseTable = ReverseTable()

fn ReverseTable.new() -> ReverseTable { ReverseTable { ways: Class.all.map(find_ways_into) } }

fn find_ways_into(target: Class) -> List<(Class, Ending)> {
  claim are_ways_into(result, target)

  var ways = List<(Class, Ending)>()
  for at, class in Class.all {
    for done, ending in Ending.all {
      invariant every way: (Class, Ending) {
        ways.has(way)
          == (next_class(way.0, way.1) == target
            and (Int(way.0) < at or (way.0 == class and Int(way.1) < done)))
      }

      if joint(class, ending)?.class == target { ways.push((class, ending)) }
    }
  }

  ways
}

pub spec fn are_ways_into(ways: [(Class, Ending)], class: Class) -> Bool {
  every way: (Class, Ending) { ways.has(way) == (next_class(way.0, way.1) == class) }
}

// The most bytes that can follow a stem in a form.
pub const longest_suffix: Int = longest_suffixes.max() else panic("there are classes")

// The same, for a stem of each class.
const longest_suffixes: List<Int> = find_longest_suffixes()

fn find_longest_suffixes() -> List<Int> {
  var longest: List<Int> = Class.all.map(class => class.tail.size)
  for at, class in reverse Class.all {
    for ending in Ending.all {
      next = joint(class, ending) else continue
      longest[at] = max(longest[at], next.infix.size + next.body.size + longest[Int(next.class)])
    }
  }

  longest
}

pub spec fn longest_after(class: Class) -> Int {
  opaque

  claim class.tail.size <= result <= longest_suffix

  longest_suffixes[Int(class)]
}

pub proof fn ending_fits(class: Class, ending: Ending) {
  claim if next_class(class, ending) is some(next) {
    added_text(class, ending).size + longest_after(next) <= longest_after(class)
  }
}

// Returns the class that a chain ends in, or none if one of its endings isn't accepted.
pub fn class_after(first: Class, chain: [Ending]) -> Class? {
  claim result == class_reached(first, chain)

  var class = first
  for at, ending in chain {
    invariant class_reached(first, chain[..at]) == class

    proof refusal_is_final(first, chain, at + 1)
    class = (try joint(class, ending)).class
  }

  class
}

pub spec fn class_reached(first: Class, chain: [Ending]) -> Class? {
  if chain.size == 0 { return first }
  next_class(try class_reached(first, chain[..chain.size - 1]), chain[chain.size - 1])
}

// These two stand for `joint` in claims, so that proofs needn't search the table.
pub spec fn next_class(class: Class, ending: Ending) -> Class? {
  opaque
  joint(class, ending)?.class
}

pub spec fn added_text(class: Class, ending: Ending) -> [u8] {
  opaque
  next = joint(class, ending) else return []
  next.infix.bytes + next.body.bytes
}

pub proof fn refusal_is_final(first: Class, chain: [Ending], size: Int) {
  require 0 <= size <= chain.size
  claim if class_reached(first, chain[..size]) is none { class_reached(first, chain) is none }

  if size < chain.size { refusal_is_final(first, chain[..chain.size - 1], size) }
}

// Returns every chain that the class accepts.
pub fn chains_from(class: Class) -> List<List<Ending>> {
  claim every chain: List<Ending> {
    result.has(chain) == (class_reached(class, chain) is not none)
  }

  claim terminates
  decreases Class.all.size - Int(class)

  var chains: List<List<Ending>> = [[]]
  for at, ending in Ending.all {
    invariant every chain: List<Ending> {
      chains.has(chain)
        == (class_reached(class, chain) is not none and (chain.size == 0 or Int(chain[0]) < at))
    }

    prove every chain: List<Ending> {
      if chain.size > 0 and chain[0] == ending {
        class_reached(class, chain) == after_first(class, chain)
      }
    } by {
      first_ending(class, chain)
    }

    next = joint(class, ending) else continue
    chains.append(prefixed(ending, chains_from(next.class)))
  }

  chains
}

fn prefixed(ending: Ending, chains: [List<Ending>]) -> List<List<Ending>> {
  claim every chain: List<Ending> {
    result.has(chain) == (chain.size > 0 and chain[0] == ending and chains.has(chain[1..]))
  }

  chains.map(rest => [ending] + rest)
}

spec fn after_first(first: Class, chain: [Ending]) -> Class? {
  class_reached(try next_class(first, try chain.first()), chain[1..])
}

proof fn first_ending(first: Class, chain: [Ending]) {
  require chain.size > 0
  claim class_reached(first, chain) == after_first(first, chain)

  if chain.size > 1 { first_ending(first, chain[..chain.size - 1]) }
}

// Returns none if the class doesn't accept the ending.
pub fn joint(class: Class, ending: Ending) -> Joint? {
  claim if result is some(next) { Int(next.class) > Int(class) }

  match class {
    :te | :de | :helper_te | :last_te | :without => te_joint(class, ending)
    :i_adjective | :desiderative => adjective_joint(class, ending)
    :verb_negative | :negative | :double_negative => negative_joint(class, ending)
    :na_adjective | :noun => noun_joint(class, ending)
    :masu | :desu | :adjective_desu | :masen => polite_joint(class, ending)
    :past | :adjective_past | :polite_past | :presumptive => closing_joint(class, ending)
    // Being able to do something isn't an act, so it can't be wanted or ordered.
    :potential | :helper_potential if ending is :desiderative | :imperative => none
    // Nobody ends on 書いてい, and from 書いてる it would give every te form a second reading.
    :progressive if ending == :continuative => none
    else => {
      infix = try verb_infixes(class)
      voice_joint(class, infix, ending) else verb_joint(class, infix, ending)
    }
  }
}

// What a verb's stem gains before each kind of ending, and the class of its te form.
data Infixes {
  negative: Str,
  continuative: Str,
  te: Str,
  provisional: Str,
  imperative: Str,
  volitional: Str,
  te_class: Class,
}

fn Infixes.new(
  negative: Str,
  continuative: Str,
  te: Str,
  provisional: Str,
  imperative: Str,
  volitional: Str,
  te_class: Class,
) -> Infixes {
  Infixes { negative, continuative, te, provisional, imperative, volitional, te_class }
}

table verb_infixes(class: Class) -> Infixes? {
  :godan_u                          => Infixes("わ", "い", "っ", "え", "え", "お", :te)
  :godan_ku                         => Infixes("か", "き", "い", "け", "け", "こ", :te)
  :godan_gu                         => Infixes("が", "ぎ", "い", "げ", "げ", "ご", :de)
  :godan_su                         => Infixes("さ", "し", "し", "せ", "せ", "そ", :te)
  :godan_tsu                        => Infixes("た", "ち", "っ", "て", "て", "と", :te)
  :godan_nu                         => Infixes("な", "に", "ん", "ね", "ね", "の", :de)
  :godan_bu                         => Infixes("ば", "び", "ん", "べ", "べ", "ぼ", :de)
  :godan_mu                         => Infixes("ま", "み", "ん", "め", "め", "も", :de)
  :godan_ru                         => Infixes("ら", "り", "っ", "れ", "れ", "ろ", :te)
  :ichidan                          => Infixes("", "", "", "れ", "ろ", "よ", :te)
  :suru                             => Infixes("し", "し", "し", "すれ", "しろ", "しよ", :te)
  :kuru                             => Infixes("こ", "き", "き", "くれ", "こい", "こよ", :te)
  :kuru_kanji                       => Infixes("来", "来", "来", "来れ", "来い", "来よ", :te)
  :causative or :passive            => Infixes("", "", "", "れ", "ろ", "よ", :te)
  :potential or :excessive          => Infixes("", "", "", "れ", "ろ", "よ", :te)
  :helper_u                         => Infixes("わ", "い", "っ", "え", "え", "お", :helper_te)
  :helper_ku                        => Infixes("か", "き", "い", "け", "け", "こ", :helper_te)
  :helper_ru                        => Infixes("", "", "", "れ", "ろ", "よ", :helper_te)
  :progressive or :helper_potential => Infixes("", "", "", "れ", "ろ", "よ", :last_te)
  else                              => none
}

// The endings that turn one verb into another. Causative comes before passive or potential.
table voice_joint(class: Class, infix: Infixes, ending: Ending) -> Joint? {
  :excessive or :helper_potential | _ | _          => none
  :helper_u or :helper_ku         | _ | :potential => Joint(infix.provisional, "", :helper_potential)
  :helper_u or :helper_ku         | _ | _          => none
  :helper_ru or :progressive      | _ | :potential => Joint("", "られ", :helper_potential)
  :helper_ru or :progressive      | _ | _          => none
  _                               | _ | :excessive => Joint(infix.continuative, "すぎ", :excessive)
  :passive or :potential          | _ | _          => none
  :causative                      | _ | :causative => none
  :ichidan or :causative          | _ | _          => ichidan_voice(infix, ending)
  :kuru or :kuru_kanji            | _ | _          => ichidan_voice(infix, ending)
  :suru                           | _ | _          => suru_voice(ending)
  _                               | _ | _          => godan_voice(class, infix, ending)
}

table godan_voice(class: Class, infix: Infixes, ending: Ending) -> Joint? {
  _         | _ | :causative               => Joint(infix.negative, "せ", :causative)
  _         | _ | :passive                 => Joint(infix.negative, "れ", :passive)
  :godan_su | _ | :short_causative_passive => none  // Nobody says 話さされる.
  _         | _ | :short_causative_passive => Joint(infix.negative, "され", :passive)
  _         | _ | :potential               => Joint(infix.provisional, "", :potential)
  _         | _ | _                        => none
}

table ichidan_voice(infix: Infixes, ending: Ending) -> Joint? {
  _ | :causative        => Joint(infix.negative, "させ", :causative)
  _ | :passive          => Joint(infix.negative, "られ", :passive)
  _ | :potential        => Joint(infix.negative, "られ", :potential)
  _ | :casual_potential => Joint(infix.negative, "れ", :potential)
  _ | _                 => none
}

table suru_voice(ending: Ending) -> Joint? {
  :causative => Joint("さ", "せ", :causative)
  :passive   => Joint("さ", "れ", :passive)
  :potential => Joint("", "でき", :potential)
  else       => none
}

table verb_joint(class: Class, infix: Infixes, ending: Ending) -> Joint? {
  _ | _ | :desiderative => Joint(infix.continuative, "た", :desiderative)
  _ | _ | :polite       => Joint(infix.continuative, "ま", :masu)
  _ | _ | :negative     => Joint(infix.negative, "な", :verb_negative)
  _ | _ | :past         => Joint(infix.te, if infix.te_class == :de { "だ" } else { "た" }, :past)
  _ | _ | :te           => Joint(infix.te, "", infix.te_class)
  _ | _ | :volitional   => Joint(infix.volitional, "う", :closed)
  _ | _ | :imperative   => Joint(infix.imperative, "", :closed)
  _ | _ | :provisional  => Joint(infix.provisional, "ば", :closed)
  _ | _ | :continuative => Joint(infix.continuative, "", :closed)
  _ | _ | :presumptive  => Joint(class.tail, "", :presumptive)
  _ | _ | _             => none
}

// A te form takes one helper verb, and then いる. Its polite form is a request.
table te_joint(class: Class, ending: Ending) -> Joint? {
  _                    | :polite             => Joint(class.tail, "ください", :closed)
  :last_te or :without | _                   => none
  _                    | :progressive        => Joint(class.tail, "い", :progressive)
  _                    | :casual_progressive => Joint(class.tail, "", :progressive)
  :helper_te           | _                   => none
  _                    | :completive         => Joint(class.tail, "しま", :helper_u)
  :te                  | :casual_completive  => Joint("", "ちゃ", :helper_u)
  :de                  | :casual_completive  => Joint("", "じゃ", :helper_u)
  _                    | :preparatory        => Joint(class.tail, "お", :helper_ku)
  _                    | :attemptive         => Joint(class.tail, "み", :helper_ru)
  _                    | _                   => none
}

table adjective_joint(class: Class, ending: Ending) -> Joint? {
  _            | :polite       => Joint("", "", :adjective_desu)
  _            | :negative     => Joint("く", "な", :negative)
  _            | :past         => Joint("かっ", "た", :adjective_past)
  _            | :te           => Joint("く", "て", :closed)
  _            | :provisional  => Joint("けれ", "ば", :closed)
  _            | :continuative => Joint("く", "", :closed)
  _            | :presumptive  => Joint("い", "", :presumptive)
  :i_adjective | :excessive    => Joint("", "すぎ", :excessive)
  _            | _             => none
}

// Where ない differs from any other adjective.
table negative_joint(class: Class, ending: Ending) -> Joint? {
  _                | :polite   => Joint("い", "です", :closed)
  :verb_negative   | :without  => Joint("い", "", :without)
  :double_negative | :negative => none
  _                | :negative => Joint("く", "な", :double_negative)
  _                | _         => adjective_joint(class, ending)
}

table noun_joint(class: Class, ending: Ending) -> Joint? {
  _             | :copula          => Joint("", "だ", :closed)
  _             | :polite          => Joint("", "", :desu)
  _             | :negative        => Joint("では", "な", :negative)
  _             | :casual_negative => Joint("じゃ", "な", :negative)
  _             | :past            => Joint("だっ", "た", :past)
  _             | :te              => Joint("", "で", :closed)
  _             | :provisional     => Joint("", "なら", :closed)
  _             | :presumptive     => Joint("", "", :presumptive)
  :na_adjective | :continuative    => Joint("", "に", :closed)
  :na_adjective | :excessive       => Joint("", "すぎ", :excessive)
  :na_adjective | :attributive     => Joint("", "な", :closed)
  _             | _                => none
}

table polite_joint(class: Class, ending: Ending) -> Joint? {
  :masu           | :negative        => Joint("せ", "ん", :masen)
  :masu           | :past            => Joint("し", "た", :polite_past)
  :masu           | :te              => Joint("し", "て", :closed)
  :masu           | :volitional      => Joint("しょ", "う", :closed)
  :desu           | :negative        => Joint("では", "ありません", :masen)
  :desu           | :casual_negative => Joint("じゃ", "ありません", :masen)
  :adjective_desu | :negative        => Joint("く", "ありません", :masen)
  :desu or :masen | :past            => Joint("でし", "た", :polite_past)
  _               | _                => none
}

table closing_joint(class: Class, ending: Ending) -> Joint? {
  :past or :adjective_past or :polite_past | :conditional    => Joint("", "ら", :closed)
  :past or :adjective_past                 | :representative => Joint("", "り", :closed)
  :past or :adjective_past                 | :presumptive    => Joint("", "", :presumptive)
  :adjective_past                          | :polite         => Joint("", "です", :closed)
  :presumptive                             | :polite         => Joint("でしょ", "う", :closed)
  _                                        | _               => none
}
