// Switches a chain of endings between plain and polite speech.
import ./grammar { Class, Ending }

pub type Politeness = plain | polite

pub fn of(chain: [Ending]) -> Politeness {
  if chain.has(:polite) { :polite } else { :plain }
}

// Returns the chain that says the same with the other politeness, or none if there isn't one, as
// for 書けば. A chain that already has that politeness comes back as it is.
pub fn switched(class: Class, chain: [Ending], target: Politeness) -> List<Ending>? {
  if of(chain) == target { return chain }
  core = chain.filter(ending => ending is not :polite | :copula)
  match target {
    // A noun's です turns into だ, where an adjective's just goes.
    :plain => if core.is_empty() and accepts(class, [:copula]) { [:copula] } else { core }
    :polite => with_polite(class, core)
  }
}

// Puts `polite` in the first place that takes it, which prefers 書きません to 書かないです.
fn with_polite(class: Class, core: [Ending]) -> List<Ending>? {
  // A final te form is a request, so 書いて becomes 書いてください and not 書きまして.
  first = if core.last() == :te { core.size } else { 0 }
  for at in first..=core.size {
    var chain = copy core
    chain.insert(at, :polite)
    if accepts(class, chain) { return chain }
  }

  none
}

fn accepts(class: Class, chain: [Ending]) -> Bool { grammar.class_after(class, chain) is not none }
