# Reviews

Each review describes the code as it was then. Bugs 3 and 7 are still open, and so are the からだ of
bug 1 and the folder's path of bug 4. The rest of the bugs are fixed. A final te form is now a
choice, and 行きますの？ is refused.

## 2027-01-09, at f5a65e9

### What I tried
All of it ran through callers that aren't committed.

- About 300 everyday sentences and messages, with rare words, names, brackets and line breaks.
- About 790,000 sentences built from a known word, chain and particle, in lexicons of everyday words.
  Each was compared with its switch in a lexicon of just that word. Bugs 2 and 3 came from these.
- Irregular and stacked forms of each kind of word, read by eye. I found none wrong.
- With 300,000 words, half of them rare: messages of 100,000 sentences, a sentence of a million
  characters, a million closing marks, and 100,000 open or crossing brackets. Nothing panicked, and
  the times are about what README.md gives.

I found no fault in building, in unwinding, or in the rare words' ticket as it's worded.

### Bugs
Each is a wrong answer with no warning, from `with_politeness` and `switch_message` alike. The words
that are named are the whole lexicon.

**1. With the noun した, a name's でした isn't switched, and gets a second です.** The words are する
(suru) and the rare nouns しろ and した, as in case 6 of the rare words' ticket.

| Input | To | Right answer | It gave |
|-|-|-|-|
| 500円でした。 | polite | 500円でした。 | 500円でしたです。 |
| 500円でした。 | plain | 500円だった。 | 500円でした。, with an empty report |
| 歩きませんでした。 | polite | unchanged, or refused | 歩きませんでしたです。 |

README.md gives 500円でした as a sentence that needs no words, and NOTES.md says that one that has
the politeness already comes back unchanged. This does follow the letter of "rare words still come
before a name". But the ticket says that the owner's list has した, so every past polite sentence
that ends in a name or a price goes wrong, and marking the noun doesn't help. Likewise, with the
noun からだ, 会議は10時からだ。 becomes 会議は10時からだです。

**2. Before ので, し or ね, a polite sentence stays polite, and isn't reported.** Each of these comes
back unchanged from a switch to plain, with an empty report.

| Words | Input | Right answer |
|-|-|-|
| する, and the noun の (rare or not) | 会議は10時でしたので。 | 会議は10時だったので。 |
| する | 500円でしたし。 | 500円だったし。 |
| ある, and the noun の | 在庫ありますので。 | 在庫あるので。, or refused |
| する, and the noun の | すぐしますので。 | すぐするので。, or refused |
| ある, する | 田中じゃありませんし。 | 田中じゃないし。 |
| ある, みる, ねる | 田中でしょうね。 | 田中だろうね。 |

Rule 9 of NOTES.md says that every sentence is switched, has the politeness already, or is reported.
These are none of the three, and the owner has filed this harm before, for 明日行きますので。 The
first one switches rightly with either of its words alone. Without their ので, 在庫あります。 and
すぐします。 are refused and reported. To polite, 会議は10時でしたので。 is refused as
`no_counterpart`, though it should come back unchanged.

**3. A known verb's てない becomes てありません after an adverb.** The switch is to polite.

| Words | Input | Right answer | It gave |
|-|-|-|-|
| くる, ある | バスが全然きてない。 | バスが全然きてません。, or refused | バスが全然きてありません。 |
| する, ある | 全然してない。 | 全然してません。, or refused | 全然してありません。 |

きてありません isn't Japanese, and してありません is another construction. README.md warns that the
end of a missing word can be misread, but here the verb is known, and an adverb has no class to be
added under. バスがまだきてない。 switches rightly, and so does 全然してない。 if 全然 is added as a
noun.

### For the owner to decide
These follow rules that README.md or NOTES.md gives, but could hurt a user. None is reported.

- **Any final te form is made a request.** 雨が降って。 becomes 雨が降ってください。, and
  ごめん、遅れちゃって。 becomes ごめん、遅れちゃってください。 A line that breaks after 疲れて gets
  ください too. Should a te form with no clear request be left and reported?
- **A greeting or title with a mark is no heading.** 田中先生、 before an empty line becomes
  田中先生です、, 【予定】 becomes 【予定です】, and 予定： becomes 予定です：.
- **Emoji, ． and ｡ end no sentence.** 明日行きます😊すぐ帰ります😊 becomes 明日行きます😊すぐ帰る😊.
- **Stray brackets pair across lines.** In 遅れます:(⏎明日行きます。⏎1)すぐ帰ります。, where ⏎ is a
  line break, only 帰ります is made plain.
- **With くださる or 下さる known, some requests count as plain.** ご確認ください。 and
  確認して下さい。 stay as they are in a switch to plain.
- **A question that drops だ can change its meaning.** 何ですか？ becomes 何か？
- **A mark can cost more than the wrong verb.** With rare のむ and ordinary みる, 水をのみます。
  becomes 水をのみる。, where unmarked it's `ambiguous`. And a rare word that starts earlier still
  wins: with rare もうす and ordinary する, もうしません。 becomes もうさない。
- **A reading that can't be switched makes nothing ambiguous.** With する and the ordinary noun しろ,
  早くしろ。 becomes 早くしろです。
- **README.md's own examples of wrong answers are as it says.** I saw 会議を行きました,
  泳がありません, 誰かきました, おもうある, 未です and 高い（笑）だ.

## 2027-01-09, a second look, at b5409bf

### What I tried
I looked where the review above didn't, through a caller that took the package by `stet add` and
isn't committed. The code is the same, so that review's three bugs are still open.

- Links, paths, quoted mail, wrapped lines, and kanji with variation selectors.
- Sentences that end in grammar that the table lacks, such as んだ, しかない and でして.
- About 15,000 sentences, each one of 31 openings before a form of one of 51 everyday words. Their
  polite answers were switched again. None changed a second time, and none came back as it was from
  a switch to plain.
- The switches of chains, read by eye: all of a noun's, and a verb's and adjective's without voices,
  helpers or すぎる. Also listed forms in sentences, refused bases and listings, empty texts, and
  README.md's two examples. I found no fault in these.
- 300,000 words in kana, with thousands of one or two kana. A sentence takes 0.5 to 2 ms, where
  README.md gives 0.4. A form of a million characters unwinds in 50 ms.

### Bugs
Each is a wrong answer with no refusal or report. The words that are named are the whole lexicon, and
the switch is to polite unless it says otherwise. The numbers carry on from above.

**4. `switch_message` breaks a link that has Japanese in it.** The link should stay as it is.
README.md says that "links stay whole", and the messages' ticket asked for that. The owner's rule
for it covers only a ? or ! before an ASCII letter or digit, so it may have to be widened.

| Words | Input | It gave |
|-|-|-|
| The noun 東京 | `https://ja.wikipedia.org/wiki/東京_(曖昧さ回避)` | `https://ja.wikipedia.org/wiki/東京です_(曖昧さ回避)` |
| The noun 猫 | `https://example.com/tag/猫/` | `https://example.com/tag/猫です/` |
| 走る | `https://ja.wiktionary.org/wiki/走る` | `https://ja.wiktionary.org/wiki/走ります` |
| The noun 検索, 見る | `https://example.com/検索?語=猫 を見た。` | `https://example.com/検索です?語=猫 を見ました。` |

A folder's path goes the same way: with the noun 資料, `\\server\共有\資料\` gets です before its
last backslash. A link that's percent-encoded stays whole.

**5. With a kana verb among the words, んだ and しかない turn into that verb.** Both calls do it.

| Words | Input | Right answer | It gave |
|-|-|-|-|
| 行く, ん, and the rare 行 (noun) and くむ | 学校に行くんだ。 | 学校に行くんです。 | 学校に行くみました。 |
| いる (ichidan), ん, and the rare いたむ | ここにいたんだ。 | ここにいたんです。 | ここにいたみました。 |
| 行く, ある, and the rare しく | 行くしかない。 | 行くしかありません。 | 行くしきません。 |

ん is a noun here. `ambiguous` would do too. The first row also turns the present into the past,
against SPEC.md and rule 5 of NOTES.md. Every word of each sentence is known, and each gets its right
answer once the rare words are taken out. This does follow "the final word is the longest that
fits". But the owner filed the same harm for 誰かいた, a full word list has these verbs, and marking
them doesn't help.

**6. With する known, the polite でして becomes a request.** The words are する and the noun 不在, and
both calls do it. 担当は不在でして。 ("the person in charge is away") is polite already, and should
come back unchanged or be refused. It gave 担当は不在でしてください。 A switch to plain leaves it
polite with an empty report, against rule 9 of NOTES.md. Without する, it's refused and reported. This
isn't the question above about te forms, since the sentence has no verb at all.

**7. です is put between a kanji and its variation selector.** Such selectors give surnames and places
their exact shape. The only word is the noun 渡邉, and ◌ stands for U+E0102. Both calls turn
担当は渡邉◌。 into 担当は渡邉です◌。, so the name loses its shape and the selector lands on す. It should
be 担当は渡邉◌です。, or be refused as 渡邉◌です。 is. In a message, 渡邉◌ on a line of its own becomes
渡邉です◌, where 渡邉 is left as a heading. To a reader, that's a character cut in two, which
README.md says never happens. That's true only of code points.

### For the owner to decide
None of these is reported.

- **でした is never read as で and する, and neither README.md nor NOTES.md says so.** With する and
  the noun 自分, 宿題は自分でした。 ("I did it myself") stays as it is to polite, and becomes
  宿題は自分だった。 to plain. Should it be `ambiguous`, or a stated limit?
- **A noun that's spelled like an unlisted particle gets です.** With the nouns かな (even rare) and
  の, 明日行くかな。 becomes 明日行くかなです。, and 行きますの？ becomes 行きますのです？
- **Other quotation marks protect nothing.** To plain, 彼は“行きます。”と言いました。 becomes
  彼は“行く。”と言った。 So it goes with ｢｣, and with a line of quoted mail that starts with >.
- **A wrapped line is a sentence.** 明日行く⏎予定です。 becomes 明日行きます⏎予定です。
- **です parts a date from its weekday.** With the noun 日, 会議は1月9日（土）。 becomes
  会議は1月9日です（土）。
- **A symbol that's part of a noun counts as a closing mark.** With the noun 会議室, 会議室Ⓐ。 becomes
  会議室ですⒶ。 With 日本 and 日本人, 日本⼈。 becomes 日本です⼈。 if its ⼈ is the radical U+2F08, as
  it can be in text that's copied from a PDF.
- **Greetings can go wrong in plain speech.** With はじめる, はじめまして。 becomes はじめて。 With
  ござる, ありがとうございますが、 becomes ありがとうが、, and ありがとう ございます。, with a space,
  becomes ありがとう ある。
- **A word's memory grows as the square of its listed forms.** 10,000 words take 40 MB with 5 listed
  forms each, and 470 MB with 20. That matters only if users import whole tables of forms.
