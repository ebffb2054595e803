// A message's links are kept, whatever words are in them.
import katsuyo { Lexicon, Politeness, WhyLeft, Word }
import ./samples { words_of }

fn known() -> Lexicon {
  Lexicon(words_of(:noun, "猫 東京 検索") + [Word("走る", :godan), Word("見る", :ichidan)])
}

// The new message, and the text of each sentence that was left, with why.
fn switched(lexicon: Lexicon, message: Str, target: Politeness) -> (Text, List<(Text, WhyLeft)>) {
  answer = lexicon.switch_message(message, target)
  (answer.text, answer.left.map(left => (copy message[left.start..left.end], left.reason)))
}

fn polite(message: Str) -> (Text, List<(Text, WhyLeft)>) { switched(known(), message, :polite) }

test "a sentence that ends in a link is left as quoted" {
  tag = "https://example.com/tag/猫/"
  city = "https://example.com/wiki/東京_(曖昧さ回避)"
  verb = "https://example.com/wiki/走る。"
  expect polite("{tag}\n{city}\n{verb}猫が走る。")
    == ("{tag}\n{city}\n{verb}猫が走ります。", [(tag, :quoted), (city, :quoted), (verb, :quoted)])

  message = each("https://example.com/走ります", "https://example.com/aを見た。")
  expect switched(known(), message, each(Politeness.all)) == (message, [(message, :quoted)])
}

test "a sentence that goes on after a link is switched" {
  front = each("https://example.com/検索?語=猫 を", "資料（https://example.com/猫）を")
  expect polite("{front}見た。") == ("{front}見ました。", [])
}
