// A message's links are kept, whatever words are in them.
import katsuyo { Lexicon, Politeness, WhyLeft, Word }
import ./helpers { switched, words_of }

fn known() -> Lexicon {
  Lexicon(words_of(:noun, "猫 東京 検索") + [Word("走る", :godan), Word("見る", :ichidan)])
}

fn polite(message: Str) -> (Text, List<(Text, WhyLeft)>) { switched(known(), message, :polite) }

test "a sentence that ends in a link is left as quoted" {
  tag = "https://example.com/tag/猫/"
  city = "https://example.com/wiki/東京_(曖昧さ回避)"
  verb = "https://example.com/wiki/走る。"
  expect polite("{tag}\n{city}\n{verb}猫が走る。")
    == ("{tag}\n{city}\n{verb}猫が走ります。", [(tag, :quoted), (city, :quoted), (verb, :quoted)])

  message = "https://example.com/走ります"
  expect switched(known(), message, each(Politeness.all)) == (message, [(message, :quoted)])
}

test "a sentence that goes on after a link is switched" {
  front = each("https://example.com/検索?語=猫 を", "資料（https://example.com/猫）を")
  expect polite("{front}見た。") == ("{front}見ました。", [])
}

const link = "https://example.com/猫"

test "a link ends before a space, a line break or a full-width stop, and at nothing else" {
  for end in " \t\u{a0}\u{2003}\u{3000}、".chars {
    expect polite("{link}{end}猫だ") == ("{link}{end}猫です", [])
  }

  for end in "。！？".chars {
    expect polite("{link}{end}猫だ") == ("{link}{end}猫です", [("{link}{end}", :quoted)])
  }

  for end in "\n\r\u{b}\u{c}\u{85}\u{2028}\u{2029}".chars {
    expect polite("{link}?{end}猫だ") == ("{link}?{end}猫です", [("{link}?", :quoted)])
  }

  for inner in "?!.,，．｡､」)>\"😀\u{200b}".chars {
    expect polite("{link}{inner}猫だ") == ("{link}{inner}猫だ", [("{link}{inner}猫だ", :quoted)])
  }
}

test "a ? or ! ends no sentence at a link's end, but does once the link is over" {
  stop = each("?", "!", "!?")
  expect polite("{link}{stop} 猫だ") == ("{link}{stop} 猫です", [])
  expect polite("{link} 見た{stop} 猫だ") == ("{link} 見ました{stop} 猫です", [])
}

test "closing marks and remarks may follow the link that a sentence ends in" {
  message = "見た {link}{each(" ", "、", " …！", " （見た）。", "（見た 猫だ）", "、（笑）、")}"
  expect polite(message) == (message, [(message, :quoted)])
}

test "a link that starts in a pair ends with it, and any other runs through its pairs" {
  expect polite("見た（{link}）。") == ("見ました（{link}）。", [])
  expect polite("「{link}」だ。") == ("「{link}」です。", [])
  expect polite("（{link}）猫だ?猫だ") == ("（{link}）猫です?猫です", [])
  expect polite("{link}（{link}）猫だ").1.map(left => left.1) == [:quoted]
  expect polite("{link}（あ い）猫だ") == ("{link}（あ い）猫です", [])
}

test "only http:// and https:// start a link, straight after any text" {
  expect polite("見たhttp://猫") == ("見たhttp://猫", [("見たhttp://猫", :quoted)])
  start = each("ftp://", "HTTP://", "https:/", "www.example.com/")
  expect polite("{start}猫/") == ("{start}猫です/", [])
}

test "a listed form can't change a link that its word starts in" {
  var noun = Word("猫 カフェ", :noun)
  noun.list_irregular([:copula], "ねこカフェだ")
  expect switched(Lexicon([noun]), "{link} カフェです。", :plain)
    == ("{link} カフェです。", [("{link} カフェです。", :quoted)])
  expect switched(Lexicon([noun]), "{link} カフェでした。", :plain) == ("{link} カフェだった。", [])
}

test "the one-sentence call doesn't mind links" {
  expect known().with_politeness("{link}/", :polite) == "{link}です/"
}

test "each choice of an ambiguous sentence has its link and its remark" {
  message = "{link} に行って（笑）。"
  choices: List<Text> = ["{link} に行ってください（笑）。", "{link} に行きまして（笑）。"]
  expect switched(Lexicon([Word("行く", :godan)]), message, :polite)
    == (message, [(message, :refused(:ambiguous(choices)))])
}

test "a line may run on from a link, or into one" {
  (lexicon, address) = (Lexicon([Word("行く", :godan)]), "https://example.com/a")
  expect switched(lexicon, "{address}、\n行きます。", :plain) == ("{address}、\n行く。", [])
  expect switched(lexicon, "行きます、\n{address}\n行きます。", :plain)
    == ("行きます、\n{address}\n行く。", [("行きます、\n{address}", :quoted)])
}
