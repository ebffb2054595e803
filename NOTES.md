# Notes

## Rules that must always hold
1. Unwinding a form gives me each of my words and chains that builds that very form, and no other.
   So if I build a form of a word, unwinding it gives me back that word and that chain.
2. An ending attaches only to a class that accepts it. Anything else is refused, not guessed at.
3. A listed irregular form beats the regular one, in both directions, and later endings attach to it.
4. Changing politeness keeps tense and negation, and changes nothing but each sentence's final word,
   before ので and のに too, and after names and numbers. In a message, nothing inside a pair of
   brackets or a link ever changes, and nothing is put in at a link's end.
5. Switching a sentence to plain never turns a polite form of ござる into a plain form of ござる.
6. When the final words that count disagree, I get each choice, and never a guess. Nor does a
   sentence's final te form become a request unless I choose that.
7. Every sentence of a message is switched, has the politeness already, or is left as written and
   reported.
8. Where an ordinary word is among a sentence's final words that count, no answer or choice comes
   from a rare one.
9. No piece of a closing polite ending, or of what follows it, is ever taken for a known final word.

## Other rules
- A chain has one form, so listing it again replaces the earlier form, even a built-in one.
- Two words are the same if they have the same base, class, mark and listed forms, in whatever order.
  So a word that's added both marked and unmarked unwinds as each, and `has` tells them apart.
- An irregular form has to end as the regular one does where later endings replace that end, so a
  listed negative ends in い.
- A lexicon keeps its own copy of a word, so list its irregular forms and mark it before adding it.
- A mark can't be taken off. Make the word again instead.
- A rare word gives way only among the final words that count. It still shows where another word
  starts, as a rare 勉強 does in 勉強した, and a form that it has replaced still isn't a name's.
- 書かないです and 高くないです are read as polite too.
- A te form's two choices are one answer if you list the same form for both.
- With no particle, a question mark among the closing marks makes a question, and so does an emoji
  for one, such as ❓ or ⁉️.
- No honorific word but ござる is swapped. いらっしゃいます becomes いらっしゃる, and the ください of
  水をください is a plain imperative.
- The ある that replaces ござる is the built-in one, whatever forms are listed for the user's own.
- What counts before a longer word's ござる is all the text up to it, so そうでございます becomes
  そうである with ござる or with でござる.
- The final particles are よ, ね, ねえ, よね, わ, わよ and わね, the questions か and かね, and the
  conjunctions が, し, から, からね, けど, けどね, けれど, けれども, ので, のでね, のに and のにね.
  The case particles are は, が, を, に, で, と, も, へ and の.
- Before ので and のに, a listed `copula` has な for its last だ, and is used as it is if it has none.
  The old-fashioned 学生だのに is read too, and counts as plain already.
- A noun that ends in what could be closing marks is one reading among others, so C++。 is ambiguous
  if C is known too.
- A na-adjective isn't a noun for the rules that give the longest final word a rival.
- A word of one or two hiragana isn't found straight after kanji or hiragana, unless those end like
  a particle, an adverb or a known word. So 勉強した needs 勉強する, or both 勉強 and する. The same
  goes for a listed form that short, such as the ない of 有る. A known form of just one hiragana
  has to pass that test itself, so くる doesn't make 起きない end in the ない of ある.
- A name takes all of a noun's endings, and none that only a na-adjective has. So 田中で and 田中なら
  are plain already and have no polite form, and 綺麗な has no known word.
- A name may end in the half-width ﾞ or ﾟ.
- A line break is LF, CR LF, CR, or another of Unicode's: VT, FF, NEL, U+2028 or U+2029.
- A line runs on only if 、 is its very last character, and only to the next line, even an empty one.
- A reported sentence has any spaces around it, but not the line break that ends it.
- Brackets are closing marks too, so (^_^) or 「…」 by itself is no sentence, and isn't reported.
- Pairs of different kinds may cross, as in 「あ（い」う）. They then count as one pair, which is a
  remark just if it both opens and closes as one.
- A heading may end in a remark, as 田中先生（担当） does.
- If a word has brackets in it, and its listed form would change what's in a pair, the sentence is
  left as quoted. So it is if a word spans a link's end, and would change the link or what ends it.
- A link starts only at a lower-case http:// or https://, and a zero-width space doesn't end one.
- A link that starts outside a pair runs on through it. One that starts inside ends before the
  closing bracket, so 「https://example.com」です is switched.
