// A word, and the forms that are built from it.
import ./grammar { Class, Ending }
import ./irregular
import ./politeness { Politeness }

// The conjugation classes that a dictionary gives.
pub type WordClass =
  | godan         // 書く, 帰る
  | ichidan       // 食べる, 見る
  | suru          // する, 勉強する
  | kuru          // 来る, 持ってくる
  | i_adjective   // 高い
  | na_adjective  // 静か, without な or だ
  | noun          // 学生

// A form without its class's tail.
pub data Stem { text: Text, class: Class }

pub data Listing { chain: List<Ending>, stem: Stem }

// A dictionary form, with its class, any irregular forms, and whether it's marked as rare.
pub type Word {
  pub readonly base: Text,
  pub readonly class: WordClass,
  pub readonly is_rare: Bool,
  internal readonly root: Stem,
  internal readonly listings: List<Listing>,
}
  claim @base.bytes == @root.text.bytes + @root.class.tail.bytes and is_in(@root.class, @class)
  claim every listing in @listings {
    listing.chain.size > 0
      and grammar.class_reached(@root.class, listing.chain) == listing.stem.class
  }
  claim every a in @listings {
    every b in @listings {
      if a.chain == b.chain { a.stem == b.stem }
    }
  }

pub Word is Equal

// The base isn't the dictionary form of a word of that class.
pub data InvalidBase { base: Text, class: WordClass }

pub InvalidBase is Shown {
  fn text(self) -> Text {
    "\"{@base}\" isn't a dictionary form of the class {@class.name}"
  }
}

// The ending at `position` in the chain can't attach to `form`, which the ones before it built.
pub data NotAccepted { form: Text, ending: Ending, position: Size }

pub NotAccepted is Shown {
  fn text(self) -> Text { "{@form} doesn't accept the ending {@ending.name}" }
}

// Why an irregular form can't be listed.
pub type InvalidIrregular =
  | empty_chain  // That's the base's own chain.
  | empty_form
  | needs_tail(Text)  // It has to end as the regular form does, for later endings to attach.

pub InvalidIrregular is Shown {
  fn text(self) -> Text {
    match self {
      :empty_chain => "an irregular form needs at least one ending"
      :empty_form => "an irregular form can't be empty"
      :needs_tail(tail) => "this irregular form has to end in {tail}, as the regular one does"
    }
  }
}

// The forms of well-known irregular words, such as 行く, ある and いい, are listed from the start.
pub fn Word.new(base: Str, class: WordClass) -> Word fails InvalidBase {
  claim succeeds == is_base(base, class)
  claim if succeeds {
    result.base == base and result.class == class and not result.is_rare
  }

  claim if succeeds and class == :noun { result.listings.is_empty() }
  claim never panics

  root = root_of(base, class) else fail InvalidBase { base, class }
  var word = Word { base, class, is_rare: false, root, listings: [] }
  for known in irregular.well_known(base, class) {
    word.list_irregular(known.chain, known.form) catch _ {
      panic("a well-known form fits its word")
    }
  }

  word
}

// Makes `chain` build `form`, in place of the regular form or one that was listed before. Longer
// chains carry on from it.
pub fn Word.list_irregular(edit self, chain: [Ending], form: Str)
    fails NotAccepted | InvalidIrregular {
  claim if succeeds { @spells(chain, form) } else { self == old self }
  claim succeeds
    == (chain.size > 0
      and form.size > 0
      and @class_after(chain) is some(last)
      and form.ends_with(last.tail))
  claim every listing in old @listings {
    listing.chain == chain or @reaches(listing.chain, listing.stem)
  }

  claim identical(self, Word { ..old self, listings: @listings })
  claim every other: List<Ending> {
    other == chain or @listed_text(other) == (old self).listed_text(other)
  }

  if chain.is_empty() { fail InvalidIrregular.empty_chain }
  if form.is_empty() { fail InvalidIrregular.empty_form }
  class = @stem(chain).class
  text = form.strip_suffix(class.tail) else fail InvalidIrregular.needs_tail(class.tail)
  @listings.retain(listing => listing.chain != chain)

  // Words are compared by this list, so its order mustn't depend on the order of the calls.
  at = @listings.partition_point(listing => sort_key(listing.chain) < sort_key(chain))
  @listings.insert(at, Listing { chain, stem: Stem { text, class } })
}

fn sort_key(chain: [Ending]) -> List<Int> { chain.map(ending => Int(ending)) }

// Makes the word give way to an ordinary one, wherever a text can be read as either.
pub fn Word.mark_rare(edit self) {
  claim identical(self, Word { ..old self, is_rare: true })

  @is_rare = true
}

// Attaches each ending in turn. An empty chain builds the base.
pub fn Word.build(self, chain: [Ending]) -> Text fails NotAccepted {
  claim fails == (@class_after(chain) is none)
  claim if succeeds { @spells(chain, result) }
  claim if chain.is_empty() { succeeds and result == @base }

  @stem(chain).form()
}

// Returns every chain that the word accepts. A verb has about 30,000.
pub fn Word.chains(self) -> List<List<Ending>> {
  claim every chain: List<Ending> { result.has(chain) == (@class_after(chain) is not none) }

  grammar.chains_from(@root.class)
}

// Returns the chain that says the same as `chain` with the politeness `target`, or none if Japanese
// has no such form, as for 書けば.
pub fn Word.with_politeness(self, chain: [Ending], target: Politeness) -> List<Ending>?
    fails NotAccepted {
  claim fails == (@class_after(chain) is none)
  claim if succeeds and result is some(other) {
    politeness.is_switch(@root.class, chain, other, target)
      and other == politeness.counterpart(@root.class, chain, target)
  }

  claim if succeeds {
    (result is not none) == politeness.has_counterpart(@root.class, chain, target)
  }

  claim if succeeds and chain.has(:polite) == (target == :polite) {
    result is some(same) and same == chain
  }

  _ = @stem(chain)  // Refuses a chain that the word doesn't accept.
  politeness.switched(@root.class, chain, target)
}

fn Word.stem(self, chain: [Ending]) -> Stem fails NotAccepted {
  claim fails == (@class_after(chain) is none)
  claim if succeeds { @reaches(chain, result) }

  var stem = @root
  for position, ending in chain {
    invariant @reaches(chain[..position], stem)

    proof grammar.refusal_is_final(@root.class, chain, position + 1)
    joint = grammar.joint(stem.class, ending)
      else fail NotAccepted { form: stem.form(), ending, position }
    text = @listed(chain[..position + 1]) else joint.attach(stem.text)
    stem = Stem { text, class: joint.class }
  }

  stem
}

// The stem that's listed for exactly this chain.
internal fn Word.listed(self, chain: [Ending]) -> Text? {
  claim result == @listed_text(chain)

  listing = try @listings.first_where(listing => listing.chain == chain)
  listing.stem.text
}

pub fn Stem.form(self) -> Text { @text + @class.tail }

fn root_of(base: Str, word_class: WordClass) -> Stem? {
  claim (result is not none) == is_base(base, word_class)
  claim if result is some(root) {
    base.bytes == root.text.bytes + root.class.tail.bytes and is_in(root.class, word_class)
  }

  class =
    try Class.all.first_where(class => is_in(class, word_class) and base.ends_with(class.tail))
  text = try base.strip_suffix(class.tail)

  // Only する and 来る are all tail. A bare る would have the empty text as one of its forms.
  if text.is_empty() and word_class is not :suru | :kuru { return none }
  Stem { text, class }
}

internal table is_in(class: Class, word_class: WordClass) -> Bool {
  :godan_u or :godan_ku or :godan_gu or :godan_su or :godan_tsu | :godan => true
  :godan_nu or :godan_bu or :godan_mu or :godan_ru | :godan => true
  :ichidan             | :ichidan                           => true
  :suru                | :suru                              => true
  :kuru or :kuru_kanji | :kuru                              => true
  :i_adjective         | :i_adjective                       => true
  :na_adjective        | :na_adjective                      => true
  :noun                | :noun                              => true
  _                    | _                                  => false
}

// The claims are written in these terms.

// Whether a dictionary form of that class can be spelled so. Only する and 来る need no stem.
spec fn is_base(base: [u8], class: WordClass) -> Bool {
  match class {
    :godan => base.size > "う".size
      and any tail in ["う", "く", "ぐ", "す", "つ", "ぬ", "ぶ", "む", "る"] {
        base.ends_with(tail)
      }
    :ichidan => base.size > "る".size and base.ends_with("る")
    :suru => base.ends_with("する")
    :kuru => base.ends_with("くる") or base.ends_with("来る")
    :i_adjective => base.size > "い".size and base.ends_with("い")
    :na_adjective | :noun => base.size > 0
  }
}

// Whether the word accepts the chain, and `form` is what it makes.
internal spec fn Word.spells(self, chain: [Ending], form: [u8]) -> Bool {
  @class_after(chain) is some(class) and form == @stem_text(chain) + class.tail.bytes
}

internal spec fn Word.reaches(self, chain: [Ending], stem: Stem) -> Bool {
  @class_after(chain) == stem.class and @stem_text(chain) == stem.text.bytes
}

internal spec fn Word.class_after(self, chain: [Ending]) -> Class? {
  grammar.class_reached(@root.class, chain)
}

// A listed stem comes first. Any other is the stem before it, with the last ending attached.
internal spec fn Word.stem_text(self, chain: [Ending]) -> [u8] {
  if chain.size == 0 { return @root.text.bytes }
  if @listed_text(chain) is some(text) { return text.bytes }
  shorter = chain[..chain.size - 1]
  class = @class_after(shorter) else return []
  @stem_text(shorter) + grammar.added_text(class, chain[chain.size - 1])
}

internal spec fn Word.listed_text(self, chain: [Ending]) -> Text? {
  at = try @listings.find_where(listing => listing.chain == chain)
  @listings[at].stem.text
}
