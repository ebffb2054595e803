// Lemmas for the claims on a switched sentence.
part of sentence

proof fn one_rewrite(sentence: [u8], a: [u8], b: [u8], found: FinalWord, target: Politeness) {
  require is_rewrite(sentence, a, found, target), is_rewrite(sentence, b, found, target)
  claim a == b

  rest = sentence.size - found.end
  prove a[found.start..a.size - rest] == b[found.start..b.size - rest]
}
