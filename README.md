# katsuyo

A Stet package that builds and unwinds stacked Japanese verb and adjective endings, and switches a
sentence or a whole message between plain and polite speech. You supply the words and their classes.

Add it with `stet add PATH/TO/THIS/FOLDER ja/katsuyo`, and then:

```stet
import ja/katsuyo { Lexicon, Word }

fn main() {
  eat = Word("食べる", :ichidan)
  Console.print(eat.build([:causative, :passive, :negative, :past]))  // 食べさせられなかった

  var love = Word("愛する", :suru)
  love.list_irregular([:negative], "愛さない")

  lexicon = Lexicon([eat, love])
  for reading in lexicon.unwind("愛さなかった") {
    Console.print("{reading.word.base} {reading.chain}")  // 愛する [negative, past]
  }

  Console.print(lexicon.with_politeness("何も食べなかったよ。", :polite))  // 何も食べませんでしたよ。
}
```

demo/main.stet is another small program. Build it with `stet build demo/main.stet -o tmp/demo`.

## Calls

| Call | What it does | Fails with |
|-|-|-|
| `Word(base, class)` | Makes a word from its dictionary form. | `InvalidBase` |
| `word.list_irregular(chain, form)` | Lists a form, which longer chains carry on from. | `NotAccepted`, `InvalidIrregular` |
| `word.mark_rare()` | Makes the word give way to ordinary ones, and sets `word.is_rare`. | |
| `word.build(chain)` | Attaches the endings in order. | `NotAccepted` |
| `word.chains()` | Lists every chain that the word accepts, about 30,000 for a verb. | |
| `word.with_politeness(chain, target)` | Gives the `:plain` or `:polite` chain, or none if there isn't one. | `NotAccepted` |
| `Lexicon(words)`, `add(word)`, `has(word)` | Holds the words that forms unwind to. | |
| `lexicon.unwind(form)` | Gives every `Reading { word, chain }`: ordinary words first, and then by shortest chain. | |
| `lexicon.with_politeness(sentence, target)` | Rewrites the sentence's final word. | `CannotSwitch` |
| `lexicon.switch_message(message, target)` | Switches each sentence, and reports those that it leaves. | |

The classes are `godan`, `ichidan`, `suru`, `kuru`, `i_adjective`, `na_adjective` and `noun`. Give a
suru verb with its する, and a na-adjective without な or だ. The irregular forms of 行く, 問う, ある,
くれる, いい and honorific verbs such as なさる are listed for you, in their compounds too. Only the
word ない (or 無い) has なさすぎる. Only the word である has ではない and ではありません, and
でありません doesn't unwind to it. かわいい and its compounds are regular.

## Endings

A chain is in the order that it's written: 書きました is `[:polite, :past]`, and 高かったです is
`[:past, :polite]`. A verb's endings stack roughly in the order of these rows, and src/grammar.stet
is the exact table.

| Kind | Endings |
|-|-|
| Voice | `causative` 書かせる, `passive` 書かれる, `short_causative_passive` 書かされる, `potential` 書ける, `casual_potential` 食べれる |
| Excess | `excessive` 書きすぎる |
| `te` and a helper | `completive` 書いてしまう, `casual_completive` 書いちゃう, `preparatory` 書いておく, `attemptive` 書いてみる |
| `te` and いる | `progressive` 書いている, `casual_progressive` 書いてる |
| Desire | `desiderative` 書きたい |
| Politeness | `polite` 書きます, 高いです, 書くでしょう, 書いてください |
| Negation | `negative` 書かない, and then `without` 書かないで |
| Tense | `past` 書いた, and then `conditional` 書いたら or `representative` 書いたり |
| Closing | `te` 書いて, `volitional` 書こう, `imperative` 書け, `provisional` 書けば, `continuative` 書き, `presumptive` 書くだろう |
| Nouns and na-adjectives | `copula` 静かだ, `casual_negative` 静かじゃない, `attributive` 静かな |

## Sentences

The final word has to be in the lexicon, unless it's a name or a number. `CannotSwitch` is
`unknown_word` if it isn't found, `no_counterpart` for a form such as 書け, and `ambiguous` with each
choice if its readings disagree, as 行った does for 行く and 行う unless one is marked as rare.
There's no full tokenizer here, so the end of a word that's missing can be mistaken for one that you
gave, as おもいます for おも and います. NOTES.md has the details.

If the longest final word starts on the last hiragana of a longer noun, a word that starts straight
after that noun counts too. So with 誰, 誰か, いる and かく, 誰かいた is `ambiguous`. The noun has to
be among your words: without 誰か, it becomes 誰かきました.

Two more final words count beside the longest, so that a verb in kana doesn't swallow しかない or んだ:

- One that starts just しか later. With ある and the rare しく, 行くしかない becomes 行くしかありません.
- The noun ん, straight after a known verb's or i-adjective's plain present or past, negative or not.
  That word may be rare, and may have other endings, as 待っていた does. With いる, ここにいたんだ
  becomes ここにいたんです if いたむ is rare, and is `ambiguous` if it isn't. **ん has to be among your
  words:** without it, that sentence becomes ここにいたみました.

Straight before ので or のに, with or without ね, the だ of a noun or na-adjective is written な, so
学生ですので and 学生なので switch with each other. That's only in sentences: 学生な doesn't build or
unwind.

### A final te form

Spelling can't tell a request from an apology. So in a switch to polite, a verb's final te form is
`ambiguous`, with the request and the form in まして: 電車が遅れて。 gives 電車が遅れてください。 and
電車が遅れまして。 **A true request such as 待って。 needs that choice too.**

A final ないで becomes ないでください, and both 待ってください and 待ちまして become 待って in plain
speech. The chain of 待って switches to that of 待ってください, with no choice.

### Polite endings

A sentence may close in です, でした, でして, でしょう, ます, ました, まして, ましょう, ません or
ませんでした, then perhaps の or もの, then at most one final particle and closing marks. No known word
that starts at that ending's first character, or later, is a final word, in either direction. So the
した of 500円でした and the の of 行きますの？ are never taken for nouns.

A word that starts earlier is still used, as 励ます is in 励ました, or else a name. With neither, the
sentence is `unknown_word`, as 行きますの？ is. **So is a plain sentence that only looks polite, such
as 自分でして。**

### Names and numbers

If no known word is final, a noun's endings are switched straight after a kanji, a katakana, ー, a
Latin letter, a digit, % or one of 」』）, in either width. One さん, から or まで may come between. So
田中です, 500円でした and 10時からですので need no words. Unwinding still gives only your own.

This rule goes by one character, and doesn't know the word:

- There has to be an ending, so 田中。 and 田中か？ are refused, though 田中ですか？ becomes 田中か？.
- Anything else after hiragana is refused, as さくらです, 田中くんです, 3つです and 田中さんからです are.
  So is a name that ends in another symbol, a space or a combining mark, such as C++ or 30℃.
- What isn't a noun can be taken for one. 未だ。 becomes 未です。, and 高い（笑）です becomes 高い（笑）だ.
- A known word comes first. If the adjective ない is known, 田中ではない becomes 田中ではないです.
- A listed form still beats the regular one. If 学生や is listed as a `copula`, 学生だ is refused.

### ござる

Plain speech doesn't use ござる. So when a sentence is switched to plain, and its final word is a
polite form of the godan verb ござる (or 御座る, or a longer word such as でござる):

- It becomes the matching plain form of ある, in kana, whether or not ある is among your words.
  質問がございました becomes 質問があった, and 申し訳ございません becomes 申し訳ない.
- Straight after ありがとう, 有難う, 有り難う, おはよう or おめでとう, the form ございます (or
  御座います) is dropped instead. ありがとうございます becomes ありがとう.
- Every other case straight after う is refused as `no_counterpart`, as お高うございます is, and
  ありがとうございました, which would lose its past tense. After もう the first rule applies, so
  もうございません becomes もうない.

These rules go by spelling alone, and don't know the word before ござる. So お早うございます and
ひつようございません are refused, while ありがとーございます gets ある. ござる still has to be among
your words to be found, in each spelling that you use. Switching a chain doesn't swap it.

## Messages

`switch_message` never fails. Its result has the new `text`, and in `left` each sentence that was
left as written, in order. That's `message[start..end]`, in bytes of the message that you gave, with
a `reason`. One that has the politeness already isn't reported.

| `reason` | The sentence |
|-|-|
| `quoted` | Ends in a quotation or a link, closing marks and remarks aside, or has only remarks. |
| `heading` | Is to be polite, and may end in a bare noun with only spaces after it, as 田中先生 does. |
| `refused(CannotSwitch)` | Is refused as it would be alone. Each `ambiguous` choice can take its place. |

A sentence ends after a run of 。！？!?, at a line break, or at the message's end. A line that ends in
、 runs on to the next. A run that ends in ! or ? straight before an ASCII letter or digit ends
nothing, as in /map?id=3. A piece with nothing but closing marks is no sentence.

「」 and 『』 hold quotations, and （） and () hold remarks. A closing bracket pairs with the nearest
unpaired opening one of its kind, and one with no partner is an ordinary mark. Text inside a pair
never changes, and ends no sentence. A sentence that ends in remarks is switched as if they weren't
there, so 行きます（笑） becomes 行く（笑）. `with_politeness` doesn't mind brackets.

A link starts at http:// or https://, and ends before the next space of any width, line break, 。, 、,
！ or ？. One that starts inside a pair ends with that pair at the latest. Nothing in a link changes,
nothing is put in at its end, and its ASCII ? and ! end no sentence. `with_politeness` doesn't mind
links.

- **Words that follow a link with no space are part of it.** `https://example.com/a を見た。` is
  switched, but `https://example.com/aを見た。` is left as `quoted`.
- **A folder's path is no link.** With the noun 資料, `/共有/資料/` becomes `/共有/資料です/`.

## Rare words

With a full word list, common sentences are ambiguous: 学校に行った could be 行く or 行う. Mark the
less likely word before you add it. Any other word is ordinary, and the mark changes no form.

```stet
var hold = Word("行う", :godan)
hold.mark_rare()

lexicon = Lexicon([hold, Word("行く", :godan)])
Console.print(lexicon.with_politeness("学校に行った。", :polite))  // 学校に行きました。
Console.print(lexicon.with_politeness("会議を行う。", :polite))    // 会議を行います。
```

**The mark has a cost.** The ordinary word wins even where you meant the rare one, and nothing is
refused or reported. With 行う marked, 会議を行った becomes 会議を行きました.

- `unwind` still gives a rare word's readings, after all the ordinary ones. So the top reading is an
  ordinary word if there is one, however long its chain.
- In a sentence or a message, the final words that count are found without regard to marks. If any
  is ordinary, the rare ones give no choice and make no heading, even if no ordinary one can be
  switched. So with する and the rare noun しろ, 早くしろ。 is `no_counterpart`.
- If all of them are rare, they're used as ordinary ones would be, and come before a name. With ある
  and the rare 仕方がない, 仕方がない。 becomes 仕方がないです。, as the ない of ある starts too late.
- Ordinary words that disagree are still `ambiguous`.
- A word that you add both marked and unmarked switches as an ordinary one.

## Speed

With 300,000 words, which load in 0.1 s, a form unwinds in about 10 µs and a sentence switches in
about 0.4 ms. A longer longest word slows every switch: one of 40 kanji doubles that time, and one
of 1,000 characters makes it 10 ms, or 0.1 s if thousands of marks close the sentence. A message
takes about as long as its sentences do one by one, however many brackets and links it has.

## Limits

- The exception for もう goes by spelling, so おもうございます (重うございます) becomes おもうある.
- A missing verb whose stem ends like a particle is misread. If 泳ぐ is missing and ある is known,
  泳がない is read as 泳が and the ない of ある, and becomes 泳がありません. Refusing it would refuse
  お金がない too.
- Built-in forms go by spelling and can't be removed. So かあいい is taken for a compound of いい
  (かあよかった), and とう in kana is regular (とった). List the forms that you want for such words.
- Brackets of different widths don't pair, so 行きます（笑) has no known word.
- A bare na-adjective isn't a heading, so 静か on a line of its own gets です.

## What's proved

These hold for all words, chains and texts, in every call that returns.

### Words and forms

- A word has the base and class that you gave, and is refused just when the base doesn't end as that
  class does, or has no stem (する and 来る need none). Making one never panics.
- A word is ordinary until you mark it. It then builds the same forms, and refuses the same chains.
- Unwinding a built form includes the word and chain that built it, if that word is in the lexicon.
- Every reading is one of your words, with a chain that builds exactly the text that you gave.
  Ordinary words come before rare ones, and each kind has its shorter chains first.
- Building fails exactly when an ending meets a class that doesn't accept it in the table, and
  `chains()` has just the chains that build.
- In the table, only a verb has a voice or an imperative, and no past or negative follows a past.
- Once you list an irregular form, its chain builds it, and no other text unwinds to that word and
  chain. Later endings attach to it, unless the longer chain has a listed or built-in form of its
  own. The word's base, class, mark and other listed forms stay as they were.

### Switching a chain

- A switched chain can be built, and has the politeness that you asked for. It keeps every ending
  but `polite` and `copula` in order, so it keeps tense and negation.
- A noun's or na-adjective's bare です and だ switch with each other. No other switch adds or loses
  a `copula`.
- A chain that already has the politeness comes back as it is, and every polite chain has a plain
  one. A plain chain has a polite one unless it ends in `imperative`, `provisional`, `continuative`,
  `representative` or `attributive`, in a `te` that isn't a request (高くて), or in a `conditional`
  that has none (高かったら, 書きたかったら, 書かなくなかったら).
- `polite` follows a final `te`, and otherwise comes as early as the table lets it. That's what
  chooses 書きません over 書かないです.

### Switching a sentence or a message

**These are about the final word that's found by spelling. It isn't proved that a reader would pick
the same word.** Where the wrong one is found, the answer can be wrong with no refusal or report.
With the noun からだ, 会議は10時からだ。 becomes 会議は10時からだです。 With する and ある,
全然してない。 becomes 全然してありません。 REVIEWS.md has more cases.

Which word is used:

- A final word is a form of a known word, followed by at most one final particle and then only
  closing marks. Four kinds are passed over:
  - One that starts in a closing polite ending, or after it.
  - A word or listed form of one or two hiragana that looks like the end of another word.
  - A bare noun or na-adjective, or a `te` or `without` form, before a conjunction such as から.
  - A form that ends in a symbol, with no particle after it. A bare noun or na-adjective such as
    100% is still found, unless it starts after the first closing mark.
- The final words that start first count. So does one that starts a case particle or しか later, or
  one hiragana later if that hiragana ends a longer known noun, and so does the noun ん straight
  after a known verb's or i-adjective's plain present or past.
- If any of those is ordinary, the rare ones give no answer, choice or heading. Otherwise, or with
  no word marked, they all count.
- A name counts only where no known word is final. It needs an ending, and switches as a regular
  noun does. It doesn't count if a known noun or na-adjective ends there, and has a listed form for
  those endings.

What a sentence becomes:

- Only the final word changes, and its chain is switched as above. But a question's です leaves no
  だ, and before ので and のに the `copula`'s だ is written and read as な.
- In a switch to polite, a te form that can take ください gives its form in まして too. If such a
  form counts and the sentence is switched with no choice, it has come out in まして.
- A reading that can't be switched is ignored. If the rest give one sentence, you get it. If they
  give several, it's `ambiguous` with each choice once. If none is left, it's `no_counterpart`.
- It's `unknown_word` just when no word or name counts.
- In a switch to plain, a polite form of ござる becomes the matching form of ある, unless it comes
  straight after う (other than もう). There, a bare ございます is dropped after one of the five
  greetings, and anything else can't be switched.

What a message becomes:

- Its sentences come in order, don't overlap, and hold every character that isn't a closing mark.
  None starts or ends inside a pair of brackets.
- Nothing inside a pair ever changes, and nor does anything between sentences.
- Nothing changes in a link that starts outside every pair, and nor does the character that ends it.
  Any other link lies inside a pair.
- Each sentence is either switched, or left as written and reported. The report has just those that
  were left, in order, each with its place. A sentence whose final word has the politeness already
  counts as switched, and doesn't change.
- A sentence that isn't `quoted` or a `heading` gets the answer or refusal that it would get alone,
  without its closing remarks. The remarks are kept, in each `ambiguous` choice too.
- A sentence that ends in a quotation or a link, or has only remarks, is `quoted`, and one with no
  pair and no link never is. Only a switch to polite leaves a `heading`.

Switching a sentence or a message always ends, and never panics or cuts a character in two. Running
out of memory or stack isn't covered.

## What's only tested

The proofs take the first five of these as given, so a slip in one would leave them all true.

- That the table is good Japanese, and so that a `past` or a `negative` is spelled as one. Every cell
  has a hand-written example. The table knows classes and not meanings, so it also builds forms that
  nobody would say.
- Which words get built-in irregular forms, what those are, and that the verb that replaces ござる is
  spelled ある. Each spelling is tried alone, inside longer words and in other classes.
- What surrounds a final word: the lists of particles, polite endings and word ends, which particles
  ask, join clauses or take な, what may come before a conjunction, which words and listed forms count as
  short, which forms are a plain present or past, and which characters are closing marks, question
  marks, hiragana or kanji. Each entry of those lists has an example.
- Which characters a name may end in, and that さん, から or まで may follow them.
- Which characters are brackets, which pairs are remarks, what starts and ends a link, which pairs
  or link a sentence ends in, where stops and line breaks end it, and what makes a heading. Drawn
  messages, and all short ones of a few characters, are compared with a slow model.
- That a sentence with a pair or a link elsewhere in it isn't left as `quoted`, against the same
  model.
- That a long message takes about as long as its sentences do one by one.
- That readings come once each, against a list of all the forms of 23 words, and with drawn listings.
  Those also test that the order of listing doesn't make another word.
- That marking every word, or adding a word both marked and unmarked, changes no switch, and that
  marks don't reorder readings of the same kind. These are tried with drawn marks and messages.
- What a `NotAccepted` names, and which `InvalidIrregular` a refused listing gets.
