// Switches a chain of endings between plain and polite speech.
import ./grammar { Class, Ending }

part proofs/politeness

pub type Politeness = plain | polite

pub fn of(chain: [Ending]) -> Politeness {
  if chain.has(:polite) { :polite } else { :plain }
}

// Returns the chain that says the same with the other politeness, or none if there isn't one, as
// for 書けば. A chain that already has that politeness comes back as it is.
pub fn switched(class: Class, chain: [Ending], target: Politeness) -> List<Ending>? {
  proved require grammar.is_root(class) and is_accepted(class, chain)
  claim if result is some(other) { is_switch(class, chain, other, target) }
  claim if result is some(other) { other == counterpart(class, chain, target) }
  claim if of(chain) == target { result is some(same) and same == chain }
  claim (result is not none) == has_counterpart(class, chain, target)

  proof copula_stands_alone(class, chain)
  if of(chain) == target { return chain }
  core = chain.filter(ending => ending is not :polite | :copula)
  proof core_is_accepted(class, chain)
  prove if core.is_empty() { chain.size == 0 or chain == [:polite] or chain == [:copula] } by {
    short_without_meaning(class, chain)
  }

  prove not core.has(:copula)
  match target {
    // A noun's です turns into だ, where an adjective's just goes.
    :plain => if core.is_empty() and accepts(class, [:copula]) { [:copula] } else { core }
    :polite => {
      prove chain == [:copula] or core == chain
      proof polite_places(class, core)
      with_polite(class, core)
    }
  }
}

// Puts `polite` in the first place that takes it, which prefers 書きません to 書かないです.
fn with_polite(class: Class, core: [Ending]) -> List<Ending>? {
  claim if result is some(chain) {
    is_counterpart(core, chain, :polite) and is_accepted(class, chain)
  }

  claim if result is some(chain) { chain.has(:copula) == core.has(:copula) }
  claim (result is not none) == has_polite_place(class, core)
  claim if result is some(chain) { chain == polite_chain(class, core) }

  // A chain has one counterpart, so 書いて becomes the request 書いてください. A sentence gets
  // 書きまして as a second choice, which rewrite.stet adds.
  first = if core.last() == :te { core.size } else { 0 }
  for at in first..=core.size {
    invariant every earlier in first..at { class_with_polite(class, core, earlier) is none }
    invariant first_place(class, core, first) == first_place(class, core, at)

    var chain = copy core
    chain.insert(at, :polite)
    proof polite_inserted(class, core, at)
    if accepts(class, chain) { return chain }
  }

  none
}

fn accepts(class: Class, chain: [Ending]) -> Bool { grammar.class_after(class, chain) is not none }

// Whether the chain can be said with the politeness `target`.
pub spec fn has_counterpart(class: Class, chain: [Ending], target: Politeness) -> Bool {
  target == :plain or chain.has(:polite) or has_polite_form(class, chain)
}

// Every plain form that can end a statement has a polite one, and so do a few others.
spec fn has_polite_form(class: Class, chain: [Ending]) -> Bool {
  last = chain.last() else return true
  match last {
    :imperative | :provisional | :continuative | :representative | :attributive => false
    // 書いて can be a request, where 高くて and 学生で can't.
    :te => grammar.class_reached(class, chain) != :closed
    // There's 書きましたら, but nothing for 高かったら, 書きたかったら or 書かなくなかったら.
    :conditional => grammar.class_reached(class, chain[..max(0, chain.size - 2)])
      is not some(:i_adjective | :desiderative | :double_negative)
    else => true
  }
}

// The one counterpart that's chosen, for a chain that has any.
pub spec fn counterpart(class: Class, chain: [Ending], target: Politeness) -> [Ending] {
  if chain.has(:polite) == (target == :polite) { return chain }
  if target == :polite { return polite_chain(class, meaning(chain)) }
  if chain == [:polite] and class is :noun | :na_adjective { [:copula] } else { meaning(chain) }
}

// `polite` follows a final te form, and otherwise comes as early as it can.
spec fn polite_chain(class: Class, core: [Ending]) -> [Ending] {
  at = if core.last() == :te { core.size } else { first_place(class, core, 0) }
  core[..at] + [:polite] + core[at..]
}

spec fn first_place(class: Class, core: [Ending], from: Int) -> Int {
  claim 0 <= result <= core.size
  decreases core.size - from

  if not 0 <= from < core.size { return core.size }
  if is_accepted(class, core[..from] + [:polite] + core[from..]) { return from }
  first_place(class, core, from + 1)
}

// Whether `other` is a counterpart that the class accepts. Its only `copula` is a plain だ, which
// the chain had already or which stands for a bare です.
pub spec fn is_switch(class: Class, chain: [Ending], other: [Ending], target: Politeness) -> Bool {
  is_copula = chain == [:copula] or (chain == [:polite] and class is :noun | :na_adjective)
  is_counterpart(chain, other, target)
    and is_accepted(class, other)
    and other.has(:copula) == (is_copula and target == :plain)
}

// Whether `other` has the politeness `target`, and otherwise the same endings as `chain` in the
// same order. So it has the same tense, and is negated as many times.
pub spec fn is_counterpart(chain: [Ending], other: [Ending], target: Politeness) -> Bool {
  other.has(:polite) == (target == :polite) and meaning(other) == meaning(chain)
}

spec fn meaning(chain: [Ending]) -> [Ending] {
  chain.filter(ending => ending is not :polite | :copula)
}

pub spec fn is_accepted(class: Class, chain: [Ending]) -> Bool {
  grammar.class_reached(class, chain) is not none
}
