// README.md gives these as wrong answers. If one is mended, take it out there too.
import katsuyo { Lexicon, Word }
import ./helpers { words_of }

test "the README's examples of a misread final word are still wrong" {
  lexicon = Lexicon(
    words_of(:godan, "ある ござる")
      + [Word("する", :suru), Word("いる", :ichidan), Word("からだ", :noun)]
  )

  expect lexicon.with_politeness("会議は10時からだ。", :polite) == "会議は10時からだです。"
  expect lexicon.with_politeness("全然してない。", :polite) == "全然してありません。"
  expect lexicon.with_politeness("泳がない", :polite) == "泳がありません"
  expect lexicon.with_politeness("おもいます", :plain) == "おもいる"
  expect lexicon.with_politeness("おもうございます", :plain) == "おもうある"
}

test "a folder's path is no link" {
  expect Lexicon([Word("資料", :noun)]).switch_message("/共有/資料/", :polite).text
    == "/共有/資料です/"
}
