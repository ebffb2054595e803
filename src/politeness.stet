// Switches a chain of endings between plain and polite speech.
import ./grammar { Class, Ending }

part proofs/politeness

pub type Politeness = plain | polite

pub fn of(chain: [Ending]) -> Politeness {
  if chain.has(:polite) { :polite } else { :plain }
}

// Returns the chain that says the same with the other politeness, or none if there isn't one, as
// for 書けば. A chain that already has that politeness comes back as it is.
pub fn switched(class: Class, chain: [Ending], target: Politeness) -> List<Ending>? {
  proved require grammar.is_root(class) and is_accepted(class, chain)
  claim if result is some(other) { is_switch(class, chain, other, target) }
  claim if of(chain) == target { result is some(same) and same == chain }
  claim if target == :plain { result is not none }

  proof copula_stands_alone(class, chain)
  if of(chain) == target { return chain }
  core = chain.filter(ending => ending is not :polite | :copula)
  proof core_is_accepted(class, chain)
  prove if core.is_empty() { chain.size == 0 or chain == [:polite] or chain == [:copula] } by {
    short_without_meaning(class, chain)
  }

  prove not core.has(:copula)
  match target {
    // A noun's です turns into だ, where an adjective's just goes.
    :plain => if core.is_empty() and accepts(class, [:copula]) { [:copula] } else { core }
    :polite => with_polite(class, core)
  }
}

// Puts `polite` in the first place that takes it, which prefers 書きません to 書かないです.
fn with_polite(class: Class, core: [Ending]) -> List<Ending>? {
  claim if result is some(chain) {
    is_counterpart(core, chain, :polite) and is_accepted(class, chain)
  }

  claim if result is some(chain) { chain.has(:copula) == core.has(:copula) }

  // A final te form is a request, so 書いて becomes 書いてください and not 書きまして.
  first = if core.last() == :te { core.size } else { 0 }
  for at in first..=core.size {
    var chain = copy core
    chain.insert(at, :polite)
    if accepts(class, chain) { return chain }
  }

  none
}

fn accepts(class: Class, chain: [Ending]) -> Bool { grammar.class_after(class, chain) is not none }

// Whether `other` is a counterpart that the class accepts. Its only `copula` is a plain だ, which
// the chain had already or which stands for a bare です.
pub spec fn is_switch(class: Class, chain: [Ending], other: [Ending], target: Politeness) -> Bool {
  is_copula = chain == [:copula] or (chain == [:polite] and class is :noun | :na_adjective)
  is_counterpart(chain, other, target)
    and is_accepted(class, other)
    and other.has(:copula) == (is_copula and target == :plain)
}

// Whether `other` has the politeness `target`, and otherwise the same endings as `chain` in the
// same order. So it has the same tense, and is negated as many times.
pub spec fn is_counterpart(chain: [Ending], other: [Ending], target: Politeness) -> Bool {
  other.has(:polite) == (target == :polite) and meaning(other) == meaning(chain)
}

spec fn meaning(chain: [Ending]) -> [Ending] {
  chain.filter(ending => ending is not :polite | :copula)
}

pub spec fn is_accepted(class: Class, chain: [Ending]) -> Bool {
  grammar.class_reached(class, chain) is not none
}
