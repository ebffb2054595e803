import katsuyo { Lexicon, Politeness, WhyLeft, Word }

fn everyday() -> Lexicon {
  Lexicon(
    "送る ある 言う 行く 帰る".words().map(base => Word(base, :godan))
      + [Word("確認する", :suru), Word("来る", :kuru), Word("寝る", :ichidan)]
  )
}

// The new message, and the text of each sentence that was left, with why.
fn switched(lexicon: Lexicon, message: Str, target: Politeness) -> (Text, List<(Text, WhyLeft)>) {
  answer = lexicon.switch_message(message, target)
  (answer.text, answer.left.map(left => (copy message[left.start..left.end], left.reason)))
}

fn plain(message: Str) -> (Text, List<(Text, WhyLeft)>) { switched(everyday(), message, :plain) }

// With no words, the report shows where each sentence is.
fn sentences(message: Str) -> List<Text> {
  switched(Lexicon(), message, :plain).1.map(left => left.0)
}

const line_breaks: List<Text> = [
  "\n",
  "\r\n",
  "\r",
  "\u{b}",
  "\u{c}",
  "\u{85}",
  "\u{2028}",
  "\u{2029}",
]

test "each sentence is switched, and the line breaks are kept" {
  n = each(line_breaks)
  start = "田中です。資料は昨日送りました。{n}返事がありません！😀{n}{n}"
  new_start = "田中だ。資料は昨日送った。{n}返事がない！😀{n}{n}"
  expect plain("{start}時間がありましたら、{n}確認してください。")
    == ("{new_start}時間がありましたら、{n}確認して。", [])
}

test "a message with no sentence comes back as it is" {
  message = each("", "\n", "。", "！😀\n　…\n")
  expect switched(everyday(), message, each(Politeness.all)) == (message, [])
}

test "a link stays whole" {
  expect plain("地図は /map?id=3 にあります。ありますか!?ありません。")
    == ("地図は /map?id=3 にある。あるか!?ない。", [])
}

test "a sentence ends after a whole run of stops" {
  run = each("。", "！", "？", "!", "?", "。。。", "!?", "？！。")
  expect sentences("あ{run}い{run} う") == ["あ{run}", "い{run}", " う"]
  expect sentences("あ.い．う｡え…お、か‼き\tく") == ["あ.い．う｡え…お、か‼き\tく"]
}

test "just a half-width stop before an ASCII letter or digit ends nothing" {
  for next in "azAZ09".chars {
    for run in ["!", "?", "。?"] { expect sentences("あ{run}{next}") == ["あ{run}{next}"] }
    for run in ["！", "？", "?。"] { expect sentences("あ{run}{next}") == ["あ{run}", "{next}"] }
  }

  for next in "ａ０é_/:@[`\{ ".chars { expect sentences("あ?{next}い") == ["あ?", "{next}い"] }
}

test "a line runs on just if it ends in 、 and just to the next" {
  n = each(line_breaks)
  expect sentences("あ、{n}い、{n}う{n}え") == ["あ、{n}い、{n}う", "え"]
  expect sentences("あ、{n}{n}い") == ["あ、{n}", "い"]
  expect sentences("あ、 {n}い,{n}う") == ["あ、 ", "い,", "う"]
}

test "the report has each refusal in order, at its place in the message that was given" {
  var lexicon = everyday()
  lexicon.add(Word("行う", :godan))
  expect switched(lexicon, "もう帰る。学校に行った。早く寝ろ。\r\nよく泳いだ。寝ます。", :polite)
    == (
      "もう帰ります。学校に行った。早く寝ろ。\r\nよく泳いだ。寝ます。",
      [
        ("学校に行った。", :refused(:ambiguous(["学校に行きました。", "学校に行いました。"]))),
        ("早く寝ろ。", :refused(:no_counterpart)),
        ("よく泳いだ。", :refused(:unknown_word)),
      ],
    )
}

test "names and numbers switch in a message, with no words" {
  formal = "田中です。500円でした。カレーじゃありません。鈴木さんでしょう。10時からですので、"
  casual = "田中だ。500円だった。カレーじゃない。鈴木さんだろう。10時からなので、"
  expect switched(Lexicon(), formal, :plain) == (casual, [])
  expect switched(Lexicon(), casual, :polite) == (formal, [])
  expect switched(Lexicon(), "田中ですか？", :plain) == ("田中か？", [])

  unknown = each("田中。", "高いです。", "泳いだ。", "はさんだ。")
  expect switched(Lexicon(), unknown, each(Politeness.all))
    == (unknown, [(unknown, :refused(:unknown_word))])
}
