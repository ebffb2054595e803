import katsuyo { Ending, InvalidBase, NotAccepted, Word, WordClass }

const basic_endings: List<Ending> = [
  :negative,
  :polite,
  :past,
  :te,
  :provisional,
  :imperative,
  :volitional,
  :continuative,
]

fn basics(base: Str, class: WordClass) -> Text {
  word = Word(base, class)
  basic_endings.map(ending => word.build([ending])).join(" ")
}

expect basics("買う", :godan) == "買わない 買います 買った 買って 買えば 買え 買おう 買い"
expect basics("書く", :godan) == "書かない 書きます 書いた 書いて 書けば 書け 書こう 書き"
expect basics("泳ぐ", :godan) == "泳がない 泳ぎます 泳いだ 泳いで 泳げば 泳げ 泳ごう 泳ぎ"
expect basics("話す", :godan) == "話さない 話します 話した 話して 話せば 話せ 話そう 話し"
expect basics("待つ", :godan) == "待たない 待ちます 待った 待って 待てば 待て 待とう 待ち"
expect basics("死ぬ", :godan) == "死なない 死にます 死んだ 死んで 死ねば 死ね 死のう 死に"
expect basics("遊ぶ", :godan) == "遊ばない 遊びます 遊んだ 遊んで 遊べば 遊べ 遊ぼう 遊び"
expect basics("読む", :godan) == "読まない 読みます 読んだ 読んで 読めば 読め 読もう 読み"
expect basics("帰る", :godan) == "帰らない 帰ります 帰った 帰って 帰れば 帰れ 帰ろう 帰り"
expect basics("見る", :ichidan) == "見ない 見ます 見た 見て 見れば 見ろ 見よう 見"
expect basics("する", :suru) == "しない します した して すれば しろ しよう し"
expect basics("くる", :kuru) == "こない きます きた きて くれば こい こよう き"
expect basics("来る", :kuru) == "来ない 来ます 来た 来て 来れば 来い 来よう 来"

test "each ending changes how the next attaches" {
  word = Word("読む", :godan)
  expect word.build([]) == "読む"
  expect word.build([:negative, :past]) == "読まなかった"
  expect word.build([:negative, :te]) == "読まなくて"
  expect word.build([:negative, :provisional]) == "読まなければ"
  expect word.build([:polite, :past]) == "読みました"
  expect word.build([:polite, :te]) == "読みまして"
  expect word.build([:polite, :volitional]) == "読みましょう"
  expect word.build([:polite, :negative]) == "読みません"
  expect word.build([:polite, :negative, :past]) == "読みませんでした"
}

test "a refusal names the ending and the form that wouldn't take it" {
  refusal = NotAccepted { form: "読んだ", ending: :negative, position: 1 }
  expect Word("読む", :godan).build([:past, :negative]) fails NotAccepted {
    form: "読んだ",
    ending: :negative,
    position: 1,
  }

  expect "{refusal}" == "読んだ doesn't accept the ending negative"
}

test "a base has to fit its class" {
  expect Word(
    each("", "る", "食べた", "taberu"),
    each(:godan, :ichidan, :suru, :kuru),
  ) fails InvalidBase { .. }
  expect Word("書く", :ichidan) fails InvalidBase { base: "書く", class: :ichidan }
}

test "endings that follow a whole form" {
  word = Word("読む", :godan)
  expect word.build([:past, :conditional]) == "読んだら"
  expect word.build([:past, :representative]) == "読んだり"
  expect word.build([:polite, :past, :conditional]) == "読みましたら"
  expect word.build([:presumptive]) == "読むだろう"
  expect word.build([:past, :presumptive, :polite]) == "読んだでしょう"
  expect word.build([:negative, :polite]) == "読まないです"
  expect word.build([:past, :polite]) fails NotAccepted { .. }
}
