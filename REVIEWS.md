# Reviews

## 2027-01-09, at f5a65e9

### What I tried
All of it ran through callers that aren't committed.

- About 300 everyday sentences and messages, with rare words, names, brackets and line breaks.
- About 790,000 sentences built from a known word, chain and particle, in lexicons of everyday words.
  Each was compared with its switch in a lexicon of just that word. Bugs 2 and 3 came from these.
- Irregular and stacked forms of each kind of word, read by eye. I found none wrong.
- With 300,000 words, half of them rare: messages of 100,000 sentences, a sentence of a million
  characters, a million closing marks, and 100,000 open or crossing brackets. Nothing panicked, and
  the times are about what README.md gives.

I found no fault in building, in unwinding, or in the rare words' ticket as it's worded.

### Bugs
Each is a wrong answer with no warning, from `with_politeness` and `switch_message` alike. The words
that are named are the whole lexicon.

**1. With the noun した, a name's でした isn't switched, and gets a second です.** The words are する
(suru) and the rare nouns しろ and した, as in case 6 of the rare words' ticket.

| Input | To | Right answer | It gave |
|-|-|-|-|
| 500円でした。 | polite | 500円でした。 | 500円でしたです。 |
| 500円でした。 | plain | 500円だった。 | 500円でした。, with an empty report |
| 歩きませんでした。 | polite | unchanged, or refused | 歩きませんでしたです。 |

README.md gives 500円でした as a sentence that needs no words, and NOTES.md says that one that has
the politeness already comes back unchanged. This does follow the letter of "rare words still come
before a name". But the ticket says that the owner's list has した, so every past polite sentence
that ends in a name or a price goes wrong, and marking the noun doesn't help. Likewise, with the
noun からだ, 会議は10時からだ。 becomes 会議は10時からだです。

**2. Before ので, し or ね, a polite sentence stays polite, and isn't reported.** Each of these comes
back unchanged from a switch to plain, with an empty report.

| Words | Input | Right answer |
|-|-|-|
| する, and the noun の (rare or not) | 会議は10時でしたので。 | 会議は10時だったので。 |
| する | 500円でしたし。 | 500円だったし。 |
| ある, and the noun の | 在庫ありますので。 | 在庫あるので。, or refused |
| する, and the noun の | すぐしますので。 | すぐするので。, or refused |
| ある, する | 田中じゃありませんし。 | 田中じゃないし。 |
| ある, みる, ねる | 田中でしょうね。 | 田中だろうね。 |

Rule 9 of NOTES.md says that every sentence is switched, has the politeness already, or is reported.
These are none of the three, and the owner has filed this harm before, for 明日行きますので。 The
first one switches rightly with either of its words alone. Without their ので, 在庫あります。 and
すぐします。 are refused and reported. To polite, 会議は10時でしたので。 is refused as
`no_counterpart`, though it should come back unchanged.

**3. A known verb's てない becomes てありません after an adverb.** The switch is to polite.

| Words | Input | Right answer | It gave |
|-|-|-|-|
| くる, ある | バスが全然きてない。 | バスが全然きてません。, or refused | バスが全然きてありません。 |
| する, ある | 全然してない。 | 全然してません。, or refused | 全然してありません。 |

きてありません isn't Japanese, and してありません is another construction. README.md warns that the
end of a missing word can be misread, but here the verb is known, and an adverb has no class to be
added under. バスがまだきてない。 switches rightly, and so does 全然してない。 if 全然 is added as a
noun.

### For the owner to decide
These follow rules that README.md or NOTES.md gives, but could hurt a user. None is reported.

- **Any final te form is made a request.** 雨が降って。 becomes 雨が降ってください。, and
  ごめん、遅れちゃって。 becomes ごめん、遅れちゃってください。 A line that breaks after 疲れて gets
  ください too. Should a te form with no clear request be left and reported?
- **A greeting or title with a mark is no heading.** 田中先生、 before an empty line becomes
  田中先生です、, 【予定】 becomes 【予定です】, and 予定： becomes 予定です：.
- **Emoji, ． and ｡ end no sentence.** 明日行きます😊すぐ帰ります😊 becomes 明日行きます😊すぐ帰る😊.
- **Stray brackets pair across lines.** In 遅れます:(⏎明日行きます。⏎1)すぐ帰ります。, where ⏎ is a
  line break, only 帰ります is made plain.
- **With くださる or 下さる known, some requests count as plain.** ご確認ください。 and
  確認して下さい。 stay as they are in a switch to plain.
- **A question that drops だ can change its meaning.** 何ですか？ becomes 何か？
- **A mark can cost more than the wrong verb.** With rare のむ and ordinary みる, 水をのみます。
  becomes 水をのみる。, where unmarked it's `ambiguous`. And a rare word that starts earlier still
  wins: with rare もうす and ordinary する, もうしません。 becomes もうさない。
- **A reading that can't be switched makes nothing ambiguous.** With する and the ordinary noun しろ,
  早くしろ。 becomes 早くしろです。
- **README.md's own examples of wrong answers are as it says.** I saw 会議を行きました,
  泳がありません, 誰かきました, おもうある, 未です and 高い（笑）だ.
