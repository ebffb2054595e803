// Why the table of endings lets a chain be switched.
part of politeness

// Whether a form of class `class` can be of class `plain` once `polite` and `copula` are left out.
spec fn is_plain_class(class: Class, plain: Class) -> Bool {
  match class {
    :masu => is_verb(plain)
    :desu => plain is :noun | :na_adjective
    :adjective_desu => plain is :i_adjective | :desiderative
    :masen => plain is :verb_negative | :negative
    :polite_past => plain is :past | :adjective_past
    :closed => true
    else => plain == class
  }
}

spec fn is_verb(class: Class) -> Bool { grammar.next_class(class, :polite) == :masu }

proof fn plain_class_follows(class: Class, plain: Class, ending: Ending) {
  require is_plain_class(class, plain)
  claim if grammar.next_class(class, ending) is some(next) {
    if ending is :polite | :copula {
      is_plain_class(next, plain)
    } else {
      grammar.next_class(plain, ending) is some(plain_next) and is_plain_class(next, plain_next)
    }
  }
}

proof fn core_is_accepted(first: Class, chain: [Ending]) {
  require grammar.is_root(first)
  claim if grammar.class_reached(first, chain) is some(class) {
    grammar.class_reached(first, meaning(chain)) is some(plain) and is_plain_class(class, plain)
  }

  ending = chain.last() else return
  shorter = chain[..chain.size - 1]
  core_is_accepted(first, shorter)
  class = grammar.class_reached(first, shorter) else return
  plain = grammar.class_reached(first, meaning(shorter)) else return
  plain_class_follows(class, plain, ending)
}

proof fn copula_stands_alone(first: Class, chain: [Ending]) {
  claim if is_accepted(first, chain) and chain.has(:copula) {
    chain == [:copula] and first is :noun | :na_adjective
  }
}

proof fn short_without_meaning(first: Class, chain: [Ending]) {
  require is_accepted(first, chain), meaning(chain).size == 0
  claim chain.size == 0 or chain == [:polite] or chain == [:copula]

  if chain.size >= 2 { prove grammar.class_reached(first, chain[..2]) is none }
}

// The class that the chain ends in when `polite` is put in at `at`.
spec fn class_with_polite(first: Class, core: [Ending], at: Int) -> Class? {
  if core.size == 0 or at >= core.size {
    return grammar.next_class(try grammar.class_reached(first, core), :polite)
  }

  grammar.next_class(try class_with_polite(first, core[..core.size - 1], at), core[core.size - 1])
}

spec fn has_polite_place(class: Class, core: [Ending]) -> Bool {
  first = if core.last() == :te { core.size } else { 0 }
  any at in first..=core.size { class_with_polite(class, core, at) is not none }
}

spec fn is_core(first: Class, chain: [Ending]) -> Bool {
  grammar.is_root(first)
    and is_accepted(first, chain)
    and not chain.has(:polite)
    and not chain.has(:copula)
}

proof fn polite_inserted(first: Class, core: [Ending], at: Int) {
  require 0 <= at <= core.size
  claim grammar.class_reached(first, core[..at] + [:polite] + core[at..])
    == class_with_polite(first, core, at)

  if at == core.size { return }

  shorter = core[..core.size - 1]
  polite_inserted(first, shorter, at)
}

proof fn polite_places(first: Class, core: [Ending]) {
  require is_core(first, core)
  claim has_polite_place(first, core) == has_polite_form(first, core)

  if has_polite_form(first, core) {
    polite_form_has_place(first, core)
  } else {
    prove every at in 0..core.size {
      if core.last() != :te { class_with_polite(first, core, at) is none }
    } by {
      no_place_without_form(first, core, at)
    }

    // Nor does it fit at the end.
    prove class_with_polite(first, core, core.size) is none
  }
}

// `polite` fits at the end, or before a final 書いた or 書こう, or before 書いたら or
// 書かなかったら.
proof fn polite_form_has_place(first: Class, core: [Ending]) {
  require is_core(first, core), has_polite_form(first, core)
  claim has_polite_place(first, core)

  size = core.size
  if class_with_polite(first, core, size) is not none { return }
  prove size >= 1 and core[size - 1] is :past | :volitional | :conditional
  if core[size - 1] != :conditional {
    prove class_with_polite(first, core, size - 1) is not none
    return
  }

  prove size >= 2 and core[size - 2] == :past
  if grammar.class_reached(first, core[..size - 2]) is not some(:verb_negative | :negative) {
    prove class_with_polite(first, core[..size - 2], size - 2) is some(:masu | :desu)
    prove class_with_polite(first, core, size - 2) is not none
    return
  }

  prove class_with_polite(first, core[..size - 2], size - 3) == :masen
  prove class_with_polite(first, core, size - 3) is not none
}

proof fn no_place_without_form(first: Class, core: [Ending], at: Int) {
  require is_core(first, core), not has_polite_form(first, core)
  require 0 <= at < core.size, core.last() != :te
  claim class_with_polite(first, core, at) is none

  size = core.size

  // The last ending would attach to a polite class, and of these only `conditional` does.
  polite_stays(first, core[..size - 1], at)
  if core[size - 1] != :conditional or at == size - 1 { return }
  polite_stays(first, core[..size - 2], at)
}

// Every class after `polite` is a polite one, and stands for the class that's reached without it.
proof fn polite_stays(first: Class, core: [Ending], at: Int) {
  require is_core(first, core)
  claim if class_with_polite(first, core, at) is some(class) {
    class is :masu | :desu | :adjective_desu | :masen | :polite_past | :closed
      and grammar.class_reached(first, core) is some(plain)
      and is_plain_class(class, plain)
  }

  if core.size == 0 or at >= core.size { return }

  shorter = core[..core.size - 1]
  polite_stays(first, shorter, at)
}
