import katsuyo { Lexicon, Politeness, WhyLeft, Word }
import ./helpers { switched, words_of }

fn known() -> Lexicon {
  Lexicon(
    words_of(:godan, "送る ある 言う 行く 帰る")
      + [Word("確認する", :suru), Word("来る", :kuru), Word("寝る", :ichidan)]
  )
}

fn plain(message: Str) -> (Text, List<(Text, WhyLeft)>) { switched(known(), message, :plain) }

// With no words, the report shows where each sentence is.
fn sentences(message: Str) -> List<Text> {
  switched(Lexicon(), message, :plain).1.map(left => left.0)
}

const line_breaks: List<Text> = [
  "\n",
  "\r\n",
  "\r",
  "\u{b}",
  "\u{c}",
  "\u{85}",
  "\u{2028}",
  "\u{2029}",
]

test "each sentence is switched, and the line breaks are kept" {
  n = each(line_breaks)
  start = "田中です。資料は昨日送りました。{n}返事がありません！😀{n}{n}"
  new_start = "田中だ。資料は昨日送った。{n}返事がない！😀{n}{n}"
  expect plain("{start}時間がありましたら、{n}確認してください。")
    == ("{new_start}時間がありましたら、{n}確認して。", [])
}

test "a message with no sentence comes back as it is" {
  message = each("", "\n", "。", "！😀\n　…\n")
  expect switched(known(), message, each(Politeness.all)) == (message, [])
}

test "the ? of a query ends no sentence, even outside a link" {
  expect plain("地図は /map?id=3 にあります。ありますか!?ありません。")
    == ("地図は /map?id=3 にある。あるか!?ない。", [])
}

test "a sentence ends after a whole run of stops" {
  run = each("。", "！", "？", "!", "?", "。。。", "!?", "？！。")
  expect sentences("あ{run}い{run} う") == ["あ{run}", "い{run}", " う"]
  expect sentences("あ.い．う｡え…お、か‼き\tく") == ["あ.い．う｡え…お、か‼き\tく"]
}

test "just a half-width stop before an ASCII letter or digit ends nothing" {
  for next in "azAZ09".chars {
    for run in ["!", "?", "。?"] { expect sentences("あ{run}{next}") == ["あ{run}{next}"] }
    for run in ["！", "？", "?。"] { expect sentences("あ{run}{next}") == ["あ{run}", "{next}"] }
  }

  for next in "ａ０é_/:@[`\{ ".chars { expect sentences("あ?{next}い") == ["あ?", "{next}い"] }
}

test "a line runs on just if it ends in 、 and just to the next" {
  n = each(line_breaks)
  expect sentences("あ、{n}い、{n}う{n}え") == ["あ、{n}い、{n}う", "え"]
  expect sentences("あ、{n}{n}い") == ["あ、{n}", "い"]
  expect sentences("あ、 {n}い,{n}う") == ["あ、 ", "い,", "う"]
}

test "the report has each refusal in order, at its place in the message that was given" {
  var lexicon = known()
  lexicon.add(Word("行う", :godan))
  expect switched(lexicon, "もう帰る。学校に行った。早く寝ろ。\r\nよく泳いだ。寝ます。", :polite)
    == (
      "もう帰ります。学校に行った。早く寝ろ。\r\nよく泳いだ。寝ます。",
      [
        ("学校に行った。", :refused(:ambiguous(["学校に行きました。", "学校に行いました。"]))),
        ("早く寝ろ。", :refused(:no_counterpart)),
        ("よく泳いだ。", :refused(:unknown_word)),
      ],
    )
}

test "names and numbers switch in a message, with no words" {
  formal = "田中です。500円でした。カレーじゃありません。鈴木さんでしょう。10時からですので、"
  casual = "田中だ。500円だった。カレーじゃない。鈴木さんだろう。10時からなので、"
  expect switched(Lexicon(), formal, :plain) == (casual, [])
  expect switched(Lexicon(), casual, :polite) == (formal, [])
  expect switched(Lexicon(), "田中ですか？", :plain) == ("田中か？", [])

  unknown = each("田中。", "高いです。", "泳いだ。", "はさんだ。")
  expect switched(Lexicon(), unknown, each(Politeness.all))
    == (unknown, [(unknown, :refused(:unknown_word))])
}

const pairs: List<(Char, Char)> = [('「', '」'), ('『', '』'), ('（', '）'), ('(', ')')]

test "a quotation never changes, and a sentence that ends in one is left" {
  quotation = "友達は「来ます。\n『行きます』と言いました。」と"
  expect plain("{quotation}言いました。彼は「行きません」。")
    == ("{quotation}言った。彼は「行きません」。", [("彼は「行きません」。", :quoted)])
  expect plain("題は「こころ」です。") == ("題は「こころ」だ。", [])
  expect switched(Lexicon(), "題は「こころ」だ。", :polite) == ("題は「こころ」です。", [])
}

test "the one-sentence call doesn't mind brackets" {
  expect known().with_politeness("彼は「行かない」", :polite) == "彼は「行きません」"
}

test "nothing inside a pair ends a sentence" {
  (open, close) = each(pairs)
  expect sentences("あ{open}い。う\nえ!{close}お。か") == ["あ{open}い。う\nえ!{close}お。", "か"]
}

test "a bracket with no partner of its own kind is an ordinary mark" {
  expect plain("「行きます。来ます。") == ("「行く。来る。", [])
  ((open, own), (_, close)) = (each(pairs), each(pairs))
  expect plain("行きます{close}。来ます{open}") == ("行く{close}。来る{open}", [])
  if close != own {
    expect plain("{open}行きます。来ます{close}") == ("{open}行く。来る{close}", [])
  }
}

test "a closing bracket pairs with the nearest unpaired opening one" {
  expect sentences("あ「い。う「え。」お。か") == ["あ「い。", "う「え。」お。", "か"]
  expect sentences("あ「い「う」え。」お。」か") == ["あ「い「う」え。」お。", "」か"]
}

test "both of two pairs that cross are kept" {
  expect plain("「行きます。（来ます。」帰ります。）と言います。")
    == ("「行きます。（来ます。」帰ります。）と言う。", [])
}

test "a listed form can't change a pair that's part of its word" {
  var word = Word("「心」", :noun)
  word.list_irregular([:copula], "「こころ」だ")
  lexicon = Lexicon(if each(false, true) { [word] } else { [word, Word("「心」", :noun)] })
  expect switched(lexicon, "「心」です。", :plain) == ("「心」です。", [("「心」です。", :quoted)])
  expect switched(lexicon, "「心」でした。", :plain) == ("「心」だった。", [])
}

test "a sentence is switched as if its closing remarks weren't there, and keeps them" {
  expect plain("行きます（笑）\n来ますか(明日です。雨です)？\n（行きません。）")
    == ("行く（笑）\n来るか(明日です。雨です)？\n（行きません。）", [("（行きません。）", :quoted)])

  close = each(
    "（笑）",
    " (^_^) ",
    "…（笑）、(泣)！",
    "（「行きます」）",
    "（あ(い）う)。",
    "（「(あ」）)",
    "（『）(あ』)",
  )
  expect plain("「はい」と（また）行きます{close}") == ("「はい」と（また）行く{close}", [])
}

test "a question mark asks after a remark, but not inside one" {
  expect plain("田中です（笑）？") == ("田中（笑）？", [])
  expect plain("田中です（本当？）。") == ("田中だ（本当？）。", [])
}

test "a remark before a particle or an ending doesn't close the sentence" {
  expect plain("行きます（笑）よ")
    == ("行きます（笑）よ", [("行きます（笑）よ", :refused(:unknown_word))])
  expect plain("田中（仮）です（笑）") == ("田中（仮）だ（笑）", [])
}

test "a sentence is quoted if no more than a quotation or marks come before its remarks" {
  message = each(
    "行きます「」",
    "「行きます」…（笑）",
    "…（行きます）(来ます)！",
    "「行きます（」）",
    "行きます（あ「い）う」",
  )
  expect switched(known(), message, each(Politeness.all)) == (message, [(message, :quoted)])
}

test "a pair with only closing marks is no sentence" {
  expect plain("行きます。(^_^)\n「…」") == ("行く。(^_^)\n「…」", [])
}

test "each choice of an ambiguous sentence has its remarks" {
  var lexicon = known()
  lexicon.add(Word("行う", :godan))
  start = "学校に行った（昨日）。早く寝ろ。よく泳いだ。寝ます。"
  choices: List<Text> = ["学校に行きました（昨日）。", "学校に行いました（昨日）。"]
  (text, left) = switched(lexicon, "{start}もう帰る。", :polite)
  expect text == "{start}もう帰ります。"
  expect left == [
    ("学校に行った（昨日）。", :refused(:ambiguous(choices))),
    ("早く寝ろ。", :refused(:no_counterpart)),
    ("よく泳いだ。", :refused(:unknown_word)),
  ]
}

test "a noun that ends in a symbol gets its です on the right side of each remark" {
  lexicon = Lexicon([Word("100%", :noun)])
  expect switched(lexicon, "100%（笑）。", :polite) == ("100%です（笑）。", [])
  expect switched(lexicon, "100（予定）%（笑）。", :polite) == ("100（予定）%です（笑）。", [])
}

fn with_nouns() -> Lexicon {
  Lexicon(
    words_of(:noun, "先生 雨 休み C C++ ろしい")
      + [Word("行く", :godan), Word("休む", :godan), Word("恐ろしい", :i_adjective)]
      + [Word("静か", :na_adjective)]
  )
}

test "a heading gets no です, and is plain already" {
  message = "田中先生\n今日は雨。\n明日行く"
  expect switched(with_nouns(), message, :polite)
    == ("田中先生\n今日は雨です。\n明日行きます", [("田中先生", :heading)])
  expect switched(with_nouns(), message, :plain) == (message, [])
}

test "a heading may have spaces or remarks after its noun, or another reading" {
  heading = each("先生", "先生 　\t", "先生 （担当）", "今日は休み", "C++")
  message = heading + each("", "\r\n")
  expect switched(with_nouns(), message, :polite) == (message, [(heading, :heading)])
}

test "anything else is no heading" {
  (casual, formal) = each(
    ("先生…", "先生です…"),
    ("先生😀", "先生です😀"),
    ("先生か", "先生ですか"),
    ("先生だ", "先生です"),
    ("先生（担当）。", "先生です（担当）。"),
    ("静か", "静かです"),
    ("恐ろしい", "恐ろしいです"),  // The noun ろしい starts too late to count.
  )

  expect switched(with_nouns(), casual, :polite) == (formal, [])
}

test "the one-sentence call knows no headings" {
  expect Lexicon([Word("学生", :noun)]).with_politeness("学生", :polite) == "学生です"
}

test "each reason can be shown" {
  reasons: List<WhyLeft> = [:quoted, :heading, :refused(:unknown_word)]
  expect reasons.map(reason => "{reason}") == [
    "the sentence ends in a quotation, or has only remarks",
    "the sentence is a heading",
    "the sentence doesn't end in a known word",
  ]
}
