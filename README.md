# katsuyo

katsuyo is a Stet package for Japanese dictionaries, search tools and message writers. It builds
stacked verb and adjective endings, unwinds a form to its base word, and switches a sentence or a
whole message between plain and polite speech. It has no dictionary, so you supply the words and
their classes.

It finds a sentence's final word by spelling alone, so **a switch can be wrong with no warning.**
Read [Limits](#limits) before you send its answers to anyone.

## Getting started

Make a project, and add the package to it:

```sh
stet new hello tool empty
cd hello
stet add PATH/TO/THIS/FOLDER ja/katsuyo
```

Put this in src/main.stet, and run it with `stet run src/main.stet`:

```stet
import ja/katsuyo { Lexicon, Word }

fn main() {
  // Build a form.
  eat = Word("食べる", :ichidan)
  Console.print(eat.build([:causative, :passive, :negative, :past]))

  // List an irregular form, and unwind a longer one.
  var love = Word("愛する", :suru)
  love.list_irregular([:negative], "愛さない")
  lexicon = Lexicon([eat, love, Word("行く", :godan), Word("行う", :godan)])
  for reading in lexicon.unwind("愛さなかった") {
    Console.print("{reading.word.base} {reading.chain}")
  }

  // Switch a sentence.
  Console.print(lexicon.with_politeness("何も食べなかったよ。", :polite))

  // Switch a message, and read its report of the sentences that were left as written.
  message = "もう食べた（笑）。学校に行った。返事は「行く」。"
  switched = lexicon.switch_message(message, :polite)
  Console.print(switched.text)
  for left in switched.left {
    sentence = message[left.start..left.end]
    match left.reason {
      :refused(:ambiguous(choices)) => Console.print("{sentence} Choose: {choices.join(" ")}")
      else => Console.print("{sentence} Left because {left.reason}.")
    }
  }

  // Mark the less likely word as rare, and there's nothing to choose.
  var hold = Word("行う", :godan)
  hold.mark_rare()
  Console.print(Lexicon([Word("行く", :godan), hold]).with_politeness("学校に行った。", :polite))
}
```

It prints:

```text
食べさせられなかった
愛する [negative, past]
何も食べませんでしたよ。
もう食べました（笑）。学校に行った。返事は「行く」。
学校に行った。 Choose: 学校に行きました。 学校に行いました。
返事は「行く」。 Left because the sentence ends in a quotation, or has only remarks.
学校に行きました。
```

demo/main.stet is another small program, which `stet run demo/main.stet` runs from this folder.

## Calls

| Call | What it does | Fails with |
|-|-|-|
| `Word(base, class)` | Makes a word from its dictionary form. | `InvalidBase` |
| `word.list_irregular(chain, form)` | Lists an irregular form. | `NotAccepted`, `InvalidIrregular` |
| `word.mark_rare()` | Marks the word as rare, which sets `word.is_rare`. | |
| `word.build(chain)` | Attaches the endings in order. | `NotAccepted` |
| `word.chains()` | Lists just the chains that build, about 30,000 for a verb. | |
| `word.with_politeness(chain, target)` | Gives the `:plain` or `:polite` chain, or none if there isn't one. | `NotAccepted` |
| `Lexicon(words)`, `add(word)`, `has(word)` | Holds the words that forms unwind to. | |
| `lexicon.unwind(form)` | Gives each `Reading { word, chain }` of the form. | |
| `lexicon.with_politeness(sentence, target)` | Switches the sentence's final word. | `CannotSwitch` |
| `lexicon.switch_message(message, target)` | Switches each sentence, and reports those that it leaves. | |

## Words and forms

The classes are `godan`, `ichidan`, `suru`, `kuru`, `i_adjective`, `na_adjective` and `noun`. Give a
suru verb with its する, and a na-adjective without な or だ. A word keeps the base and class that you
give. It's refused just when the base doesn't end as that class does, or has no stem (する and 来る
need none).

### Building and unwinding

A chain is in the order that it's written: 書きました is `[:polite, :past]`, and 高かったです is
`[:past, :polite]`. A verb's endings stack roughly in the order of these rows, and src/grammar.stet
is the exact table.

| Kind | Endings |
|-|-|
| Voice | `causative` 書かせる, `passive` 書かれる, `short_causative_passive` 書かされる, `potential` 書ける, `casual_potential` 食べれる |
| Excess | `excessive` 書きすぎる |
| `te` and a helper | `completive` 書いてしまう, `casual_completive` 書いちゃう, `preparatory` 書いておく, `attemptive` 書いてみる |
| `te` and いる | `progressive` 書いている, `casual_progressive` 書いてる |
| Desire | `desiderative` 書きたい |
| Politeness | `polite` 書きます, 高いです, 書くでしょう, 書いてください |
| Negation | `negative` 書かない, and then `without` 書かないで |
| Tense | `past` 書いた, and then `conditional` 書いたら or `representative` 書いたり |
| Closing | `te` 書いて, `volitional` 書こう, `imperative` 書け, `provisional` 書けば, `continuative` 書き, `presumptive` 書くだろう |
| Nouns and na-adjectives | `copula` 静かだ, `casual_negative` 静かじゃない, `attributive` 静かな |

Building fails just when an ending meets a class that doesn't accept it in the table. Only a verb has
a voice or an imperative, and no past or negative follows a past.

Unwinding gives each word of the lexicon and chain that builds exactly the text that you gave, and no
other. Ordinary words come before [rare ones](#rare-words), and each kind has its shorter chains
first.

### Irregular forms

Once you list an irregular form, its chain builds it, and no other text unwinds to that word and
chain. Later endings attach to it, unless the longer chain has a listed or built-in form of its own.
The rest of the word stays as it was.

The irregular forms of 行く, 問う, ある, くれる, いい and honorific verbs such as なさる are built in,
in their compounds too. Only the word ない (or 無い) has なさすぎる. Only the word である has ではない
and ではありません, and でありません doesn't unwind to it. かわいい and its compounds are regular.

### Switching a chain

- A switched chain can be built, and has the politeness that you asked for. It keeps every ending
  but `polite` and `copula` in order, so it keeps tense and negation.
- A noun's or na-adjective's bare です and だ switch with each other. No other switch adds or loses
  a `copula`.
- A chain that already has the politeness comes back as it is, and every polite chain has a plain
  one. A plain chain has a polite one unless it ends in `imperative`, `provisional`, `continuative`,
  `representative` or `attributive`, in a `te` that can't be a request (高くて), or in a
  `conditional` that has none (高かったら, 書きたかったら, 書かなくなかったら).
- `polite` follows a final `te`, so 待って becomes 待ってください. Otherwise it comes as early as the
  table lets it, which chooses 書きません over 書かないです.

## Sentences

A switch finds the sentence's final words, chooses those that count, and then switches each of them.

### Finding the final words

A final word is a form of a known word, followed by at most one final particle and then only closing
marks, which are punctuation, spaces and emoji. A word is passed over in four cases:

- It starts in a closing polite ending, or after it. That ending is です, でした, でして, でしょう, ます,
  ました, まして, ましょう, ません or ませんでした, perhaps with の or もの, a final particle and closing
  marks after it. So the した of 500円でした and the の of 行きますの？ are never taken for nouns, though
  励ます is still found in 励ました.
- It's a word or listed form of one or two hiragana, and looks like the end of another word, as the
  ない of 飲まない does. NOTES.md has the details.
- It's a bare noun or na-adjective, or a `te` or `without` form, before a conjunction such as から.
- It ends in a symbol, with no particle after it. A bare noun or na-adjective such as 100% is still
  found, unless it starts after the first closing mark.

### Choosing those that count

The final words that start first are the longest, and they count. So do these rivals of theirs:

- A word counts if it starts just a case particle or しか later. So 私はいる may end in はいる or in
  いる, and 行くしかない in the しかない of しく or in the ない of ある.
- A word counts if it starts one hiragana later, and that hiragana ends a longer known noun. So with
  誰か, いる and かく, 誰かいた may end in かいた or in いた.
- The noun ん counts straight after a known verb's or i-adjective's plain present or past, negative
  or not. That word may be rare, and may have other endings, as 待っていた and 行きたい do. So with
  いる, ん and いたむ, ここにいたんだ may end in いたんだ or in んだ.

### Rare words

With a full word list, many common sentences have several final words. Mark the less likely word as
rare before you add it. Any other word is ordinary, and the mark changes no form.

The words that count are chosen without regard to marks. Then, if any of them is ordinary, the rare
ones give no answer, choice or heading, even if no ordinary one can be switched. So with する and the
rare noun しろ, 早くしろ。 is refused. If all of them are rare, they're used as ordinary ones would
be. With ある and the rare 仕方がない, 仕方がない。 becomes 仕方がないです。, as the ない of ある starts
too late to count. A word that you add both marked and unmarked switches as an ordinary one.

### Names and numbers

If no known word is final, a noun's endings are switched straight after a kanji, a katakana, ー, a
Latin letter, a digit, % or one of 」』）, in either width. One さん, から or まで may come between. So
田中です, 500円でした and 10時からですので need no words. Unwinding still gives only your own.

There has to be an ending, so 田中。 and 田中か？ are refused. A name doesn't count if a known noun or
na-adjective ends there and has a listed form for those endings. So if 学生や is listed as a
`copula`, 学生だ is refused.

### What a sentence becomes

Only the final word changes, and its chain is switched as above. A word that has the politeness
already stays as written. There are four exceptions to the rules for a chain:

- A question's です leaves no だ, so 田中ですか？ becomes 田中か？.
- Straight before ので or のに, with or without ね, the `copula`'s だ is written and read as な. So
  学生ですので and 学生なので switch with each other, though 学生な doesn't build or unwind.
- Spelling can't tell a request from an apology. So in a switch to polite, a verb's te form gives
  both the request and the form in まして: 電車が遅れて。 gives 電車が遅れてください。 and
  電車が遅れまして。 **A true request such as 待って。 needs that choice too.** A final ないで just
  becomes ないでください, and both 待ってください and 待ちまして become 待って in plain speech.
- Plain speech doesn't use ござる, as the next section says.

A reading that can't be switched is ignored. If the rest give one sentence, you get it. Otherwise the
call fails with a `CannotSwitch`:

| `CannotSwitch` | When |
|-|-|
| `unknown_word` | No word or name counts. |
| `no_counterpart` | Some do, but none can be switched, as 書け can't. |
| `ambiguous(choices)` | They give several sentences. Each is among the choices once. |

### ござる

These rules apply when a sentence is switched to plain, and its final word is a polite form of the
godan verb ござる, of 御座る, or of a longer word such as でござる. That word has to be among yours, in
each spelling that you use.

- It becomes the matching plain form of ある, in kana, whether or not ある is among your words.
  質問がございました becomes 質問があった, and 申し訳ございません becomes 申し訳ない.
- Straight after ありがとう, 有難う, 有り難う, おはよう or おめでとう, the form ございます (or
  御座います) is dropped instead. ありがとうございます becomes ありがとう.
- In every other case straight after う, it can't be switched. So お高うございます is refused, and so
  is ありがとうございました, which would lose its past tense. After もう the first rule applies, so
  もうございません becomes もうない.

## Messages

`switch_message` never fails. Its result has the new `text`, and in `left` each sentence that was
left as written, in order. That's `message[start..end]`, in bytes of the message that you gave, with
a `reason`. Every other sentence gets the answer that it would get alone, so one that has the
politeness already isn't reported. Nothing between sentences changes.

| `reason` | When |
|-|-|
| `quoted` | The sentence ends in a quotation or a link, closing marks and remarks aside, or it has only remarks. |
| `heading` | It's to be polite, and may end in a bare noun with only spaces after it, as 田中先生 does. |
| `refused(CannotSwitch)` | It's refused as it would be alone. Each `ambiguous` choice can take its place. |

A sentence ends after a run of 。！？!?, at a line break, or at the message's end. A line that ends in
、 runs on to the next. A run that ends in ! or ? straight before an ASCII letter or digit ends
nothing, as in /map?id=3. A piece with nothing but closing marks is no sentence.

「」 and 『』 hold quotations, and （） and () hold remarks. A closing bracket pairs with the nearest
unpaired opening one of its kind, and one with no partner is an ordinary mark. Text inside a pair
never changes, and ends no sentence. A sentence that ends in remarks is switched as if they weren't
there, and keeps them in each choice too. So 行きます（笑） becomes 行く（笑）.

A link starts at http:// or https://, and ends before the next space of any width, line break, 。, 、,
！ or ？. One that starts inside a pair ends with that pair at the latest. Nothing in a link changes,
nothing is put in at its end, and its ASCII ? and ! end no sentence.

`with_politeness` knows nothing of headings, pairs or links.

## Speed

With 300,000 words, which load in 0.1 s, a form unwinds in about 10 µs and a sentence switches in
about 0.4 ms. A message takes about as long as its sentences do one by one, however many brackets and
links it has.

## Limits

Unless a line says that it's refused or left, each wrong answer here comes with no refusal or report.
⏎ stands for a line break.

**The wrong final word can be found,** since there's no full tokenizer.

- The end of a missing word is taken for a known one. With いる, おもいます becomes おもいる. With
  ある, 泳がない becomes 泳がありません, since it looks just like お金がない.
- A rival needs its noun among your words. With かく and no 誰か, 誰かいた becomes 誰かきました. With
  いたむ and no ん, ここにいたんだ becomes ここにいたみました.
- A short verb is missed after an adverb. With する and ある, 全然してない becomes 全然してありません.
  Adding 全然 as a noun helps.
- A word that's spelled like a particle is taken for the final one. With the noun からだ, 10時からだ
  becomes 10時からだです. With the noun かな, 行くかな becomes 行くかなです. With ねる, 田中だろうね is
  refused in a switch to polite.
- A plain sentence that only looks polite is misread. 宿題は自分でした ("I did it myself") becomes
  宿題は自分だった, and 自分でして is refused.
- A reading that can't be switched makes nothing ambiguous. With する and the ordinary noun しろ,
  早くしろ becomes 早くしろです.
- An ordinary word wins even where you meant the rare one. With the rare 行う, 会議を行った becomes
  会議を行きました. With みる and the rare のむ, 水をのみます becomes 水をのみる.
- A rare word that starts earlier still wins. With する and the rare もうす, もうしません becomes
  もうさない.
- The end of a noun can be taken for a closing mark. With 会議室, 会議室Ⓐ becomes 会議室ですⒶ. So it
  goes with a radical in place of a kanji, as in text from a PDF. **です is also put between a kanji
  and its variation selector,** so a name such as 渡邉 can lose its shape.

**Only the common final particles are known.** NOTES.md lists them. Before others, such as ぞ and な,
the final word isn't found, and the sentence is usually refused.

**The rule for names goes by one character.**

- What isn't a noun can be taken for one. 未だ becomes 未です, and 高い（笑）です becomes 高い（笑）だ.
- A name that ends in hiragana is refused, as さくらです, 田中くんです, 3つです and 田中さんからです
  are. So is one that ends in another symbol, a space or a combining mark, such as C++ or 30℃.
- A known word comes first. With the adjective ない, 田中ではない becomes 田中ではないです.

**A switch doesn't know what a sentence means.**

- A question that drops だ can change its meaning, as 何ですか？ does when it becomes 何か？
- With くださる or 下さる known, ご確認ください and 確認して下さい count as plain already.
- Greetings can go wrong in plain speech. With はじめる, はじめまして becomes はじめて. With ござる,
  ありがとうございますが、 becomes ありがとうが、
- The rules for ござる go by the spelling before it. お早うございます and ひつようございません are
  refused. ありがとーございます and ありがとう ございます, with a space, get ある, and おもうございます
  (重うございます) becomes おもうある.

**A message is cut up by a few characters alone.**

- Emoji, ． and ｡ end no sentence, so 行きます😊帰ります😊 becomes 行きます😊帰る😊.
- A wrapped line is a sentence, so 明日行く⏎予定です becomes 明日行きます⏎予定です.
- A title with a mark is no heading, so 【予定】 and 予定： get です, as 田中先生、 does before an
  empty line. So does a bare na-adjective such as 静か.
- “ ”, the half-width ｢｣ and the > of quoted mail protect nothing, so ｢行きます｣ becomes ｢行く｣.
- Brackets of different widths don't pair, so 行きます（笑) is refused. Stray brackets do pair, even
  across lines, so nothing is switched between :( and a later 1).
- です comes before a closing remark, so 1月9日（土）。 becomes 1月9日です（土）。
- Words that follow a link with no space are part of it, so `https://example.com/aを見た。` is left.
- A folder's path is no link. With the noun 資料, `/共有/資料/` becomes `/共有/資料です/`.
- The printed text of `quoted` doesn't mention links. It says that the sentence ends in a quotation,
  or has only remarks.

**The table of endings is fixed.**

- You can't add endings, and they stack in one order. That leaves out triple negatives, and rare
  stacks such as 食べすぎさせる, for which you can add 食べすぎる as a word.
- The table knows classes and not meanings, so it also builds forms that nobody would say.
- Built-in forms go by spelling and can't be removed. So かあいい is taken for a compound of いい
  (かあよかった), and とう in kana is regular (とった). List the forms that you want for such words.
- Text is compared as it's written, and nothing is normalized. So 食べる and たべる are two words.

**Some words cost time or memory.**

- A longer longest word slows every switch. One of 40 kanji doubles its time, and one of 1,000
  characters makes it 10 ms, or 0.1 s if thousands of marks close the sentence. Thousands of words
  of one or two kana can make it 2 ms.
- A word's memory grows as the square of its listed forms. 10,000 words take about 40 MB with 5
  listed forms each, and 470 MB with 20.

## What's proved, and what's only tested

These are proved for all words, chains and texts, in every call that returns. A proof shows that the
code follows a rule above, and **not that a reader would pick the same final word.**

- Of the rules under [Words and forms](#words-and-forms), it's proved which bases are refused, when
  building fails, what `chains()` and unwinding give, what listing a form does, and how a chain is
  switched.
- Of the rules under [Sentences](#sentences), it's proved which words and names are found and count,
  how rare words give way, what the sentence becomes, and when it gets each refusal. It's also proved
  that a mark changes no form.
- Of the rules under [Messages](#messages), it's proved what the new text and the report hold, and
  that no pair or link changes, nor the character that ends a link. The sentences come in order, don't
  overlap, cut no pair, and hold everything but closing marks. One that ends in a quotation or a link
  is always `quoted`, and one with no pair and no link never is.
- Making a word never panics. Switching a sentence or a message always ends, never panics, and never
  cuts a code point in two. Running out of memory or stack isn't covered.

The proofs take the following as given, so a slip in one would leave them all true. They're only
tested, and the examples above depend on them.

- Every cell of the table of endings has a hand-written example. Only that shows that the table is
  good Japanese, and that a `past` or a `negative` is spelled as one.
- Each spelling that has built-in irregular forms is tried alone, inside longer words and in other
  classes. Tests also show that the verb that replaces ござる is spelled ある.
- Each entry in the lists of particles, polite endings and word ends has an example. Tests also say
  which particles ask, join clauses or take な, what may come before a conjunction, which forms are
  short or a plain present or past, and which characters are closing marks, question marks, hiragana
  or kanji.
- Examples show which characters a name may end in, and that さん, から or まで may follow them.
- Drawn messages, and all short ones of a few characters, are compared with a slow model. That checks
  which characters are brackets, which pairs are remarks, where links and sentences start and end,
  which pair or link a sentence ends in, and what makes a heading.

These are only tested too:

- The same model checks that a pair or a link elsewhere in a sentence doesn't leave it `quoted`.
- All the forms of 23 words, and drawn listings, test that readings come once each, and that the order
  of listing doesn't make another word.
- Drawn marks test that marking every word, or adding a word both marked and unmarked, changes no
  switch, and that marks don't reorder readings of the same kind.
- Examples show what a `NotAccepted` names, and which `InvalidIrregular` a refused listing gets.
- A script times long messages against their sentences, and another runs this page's example. The other
  figures for time and memory were measured by hand.
