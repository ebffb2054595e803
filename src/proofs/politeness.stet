// Why the table of endings lets a chain be switched.
part of politeness

// Whether a form of class `class` can be of class `plain` once `polite` and `copula` are left out.
spec fn is_plain_class(class: Class, plain: Class) -> Bool {
  match class {
    :masu => is_verb(plain)
    :desu => plain is :noun | :na_adjective
    :adjective_desu => plain is :i_adjective | :desiderative
    :masen => plain is :verb_negative | :negative
    :polite_past => plain is :past | :adjective_past
    :closed => true
    else => plain == class
  }
}

spec fn is_verb(class: Class) -> Bool { grammar.next_class(class, :polite) == :masu }

proof fn plain_class_follows(class: Class, plain: Class, ending: Ending) {
  require is_plain_class(class, plain)
  claim if grammar.next_class(class, ending) is some(next) {
    if ending is :polite | :copula {
      is_plain_class(next, plain)
    } else {
      grammar.next_class(plain, ending) is some(plain_next) and is_plain_class(next, plain_next)
    }
  }
}

proof fn core_is_accepted(first: Class, chain: [Ending]) {
  require grammar.is_root(first)
  claim if grammar.class_reached(first, chain) is some(class) {
    grammar.class_reached(first, meaning(chain)) is some(plain) and is_plain_class(class, plain)
  }

  ending = chain.last() else return
  shorter = chain[..chain.size - 1]
  core_is_accepted(first, shorter)
  class = grammar.class_reached(first, shorter) else return
  plain = grammar.class_reached(first, meaning(shorter)) else return
  plain_class_follows(class, plain, ending)
}

proof fn copula_stands_alone(first: Class, chain: [Ending]) {
  claim if is_accepted(first, chain) and chain.has(:copula) {
    chain == [:copula] and first is :noun | :na_adjective
  }
}

proof fn short_without_meaning(first: Class, chain: [Ending]) {
  require is_accepted(first, chain), meaning(chain).size == 0
  claim chain.size == 0 or chain == [:polite] or chain == [:copula]

  prove every ending in chain { ending is :polite | :copula }

  if chain.size >= 2 {
    grammar.refusal_is_final(first, chain, 2)
    prove grammar.class_reached(first, chain[..1]) == grammar.next_class(first, chain[0])
    prove grammar.class_reached(first, chain[..2]) is none
  }
}
