// The claims take the table of endings as given, so this spells out every cell of it.
import katsuyo { Ending, Word, WordClass }
import ./helpers { words_of }

// Every form that one more ending makes, in the order of `Ending`, with ~ in place of `stem`.
fn next_forms(word: Word, chain: [Ending], stem: Str) -> Text {
  var forms = List<Text>()
  for ending in Ending.all {
    form = word.build(chain + [ending]) catch _ { continue }
    forms.push(if form.strip_prefix(stem) is some(rest) { "~{rest}" } else { form })
  }

  forms.join(" ")
}

fn godan(base: Str) -> Text { next_forms(Word(base, :godan), [], base.first_chars(1)) }

test "what follows a godan verb" {
  expect godan("買う")
    == "~います ~わない ~った ~って ~おう ~え ~えば ~い ~うだろう ~わせる ~われる ~わされる ~える ~いすぎる ~いたい"
  expect godan("書く")
    == "~きます ~かない ~いた ~いて ~こう ~け ~けば ~き ~くだろう ~かせる ~かれる ~かされる ~ける ~きすぎる ~きたい"
  expect godan("泳ぐ")
    == "~ぎます ~がない ~いだ ~いで ~ごう ~げ ~げば ~ぎ ~ぐだろう ~がせる ~がれる ~がされる ~げる ~ぎすぎる ~ぎたい"
  expect godan("話す")
    == "~します ~さない ~した ~して ~そう ~せ ~せば ~し ~すだろう ~させる ~される ~せる ~しすぎる ~したい"
  expect godan("待つ")
    == "~ちます ~たない ~った ~って ~とう ~て ~てば ~ち ~つだろう ~たせる ~たれる ~たされる ~てる ~ちすぎる ~ちたい"
  expect godan("死ぬ")
    == "~にます ~なない ~んだ ~んで ~のう ~ね ~ねば ~に ~ぬだろう ~なせる ~なれる ~なされる ~ねる ~にすぎる ~にたい"
  expect godan("遊ぶ")
    == "~びます ~ばない ~んだ ~んで ~ぼう ~べ ~べば ~び ~ぶだろう ~ばせる ~ばれる ~ばされる ~べる ~びすぎる ~びたい"
  expect godan("読む")
    == "~みます ~まない ~んだ ~んで ~もう ~め ~めば ~み ~むだろう ~ませる ~まれる ~まされる ~める ~みすぎる ~みたい"
  expect godan("帰る")
    == "~ります ~らない ~った ~って ~ろう ~れ ~れば ~り ~るだろう ~らせる ~られる ~らされる ~れる ~りすぎる ~りたい"
}

test "what follows the other verbs" {
  expect next_forms(Word("見る", :ichidan), [], "見")
    == "~ます ~ない ~た ~て ~よう ~ろ ~れば ~ ~るだろう ~させる ~られる ~られる ~れる ~すぎる ~たい"
  expect next_forms(Word("勉強する", :suru), [], "勉強")
    == "~します ~しない ~した ~して ~しよう ~しろ ~すれば ~し ~するだろう ~させる ~される ~できる ~しすぎる ~したい"
  expect next_forms(Word("持ってくる", :kuru), [], "持って")
    == "~きます ~こない ~きた ~きて ~こよう ~こい ~くれば ~き ~くるだろう ~こさせる ~こられる ~こられる ~これる ~きすぎる ~きたい"
  expect next_forms(Word("来る", :kuru), [], "来")
    == "~ます ~ない ~た ~て ~よう ~い ~れば ~ ~るだろう ~させる ~られる ~られる ~れる ~すぎる ~たい"
}

fn after(chain: [Ending], stem: Str) -> Text { next_forms(Word("書く", :godan), chain, stem) }

test "what follows a voice or すぎる" {
  expect after([:causative], "書かせ")
    == "~ます ~ない ~た ~て ~よう ~ろ ~れば ~ ~るだろう ~られる ~られる ~れる ~すぎる ~たい"
  expect after([:passive], "書かれ")
    == "~ます ~ない ~た ~て ~よう ~ろ ~れば ~ ~るだろう ~すぎる ~たい"
  expect after([:potential], "書け") == "~ます ~ない ~た ~て ~よう ~れば ~ ~るだろう ~すぎる"
  expect after([:excessive], "書きすぎ") == "~ます ~ない ~た ~て ~よう ~ろ ~れば ~ ~るだろう ~たい"
}

test "what follows a te form" {
  expect after([:te], "書い") == "~てください ~ている ~てる ~てしまう ~ちゃう ~ておく ~てみる"
  expect next_forms(Word("読む", :godan), [:te], "読ん")
    == "~でください ~でいる ~でる ~でしまう ~じゃう ~でおく ~でみる"
  expect after([:te, :completive, :te], "書いてしまって") == "~ください ~いる ~る"
  expect after([:te, :progressive, :te], "書いていて") == "~ください"
  expect after([:negative, :without], "書かないで") == "~ください"
}

test "what follows a helper verb" {
  expect after([:te, :completive], "書いてしま")
    == "~います ~わない ~った ~って ~おう ~え ~えば ~い ~うだろう ~える ~いたい"
  expect after([:te, :preparatory], "書いてお")
    == "~きます ~かない ~いた ~いて ~こう ~け ~けば ~き ~くだろう ~ける ~きたい"
  expect after([:te, :attemptive], "書いてみ")
    == "~ます ~ない ~た ~て ~よう ~ろ ~れば ~ ~るだろう ~られる ~たい"
  expect after([:te, :progressive], "書いてい")
    == "~ます ~ない ~た ~て ~よう ~ろ ~れば ~るだろう ~られる ~たい"
  expect after([:te, :preparatory, :potential], "書いておけ")
    == "~ます ~ない ~た ~て ~よう ~れば ~ ~るだろう"
}

test "what follows an i-adjective, たい or ない" {
  word = Word("高い", :i_adjective)
  expect next_forms(word, [], "高") == "~いです ~くない ~かった ~くて ~ければ ~く ~いだろう ~すぎる"
  expect after([:desiderative], "書きた") == "~いです ~くない ~かった ~くて ~ければ ~く ~いだろう"
  expect after([:negative], "書かな") == "~いです ~くない ~かった ~くて ~ければ ~く ~いだろう ~いで"
  expect next_forms(word, [:negative], "高くな")
    == "~いです ~くない ~かった ~くて ~ければ ~く ~いだろう"
  expect after([:negative, :negative], "書かなくな")
    == "~いです ~かった ~くて ~ければ ~く ~いだろう"
}

test "what follows a na-adjective or a noun" {
  expect next_forms(Word("静か", :na_adjective), [], "静か")
    == "~です ~ではない ~だった ~で ~なら ~に ~だろう ~だ ~な ~じゃない ~すぎる"
  expect next_forms(Word("学生", :noun), [], "学生")
    == "~です ~ではない ~だった ~で ~なら ~だろう ~だ ~じゃない"
}

test "what follows a polite form" {
  expect after([:polite], "書き") == "~ません ~ました ~まして ~ましょう"
  expect after([:polite, :negative], "書きません") == "~でした"
  expect after([:polite, :past], "書きました") == "~ら"
  expect next_forms(Word("高い", :i_adjective), [:polite], "高") == "~くありません"
  expect next_forms(Word("学生", :noun), [:polite], "学生")
    == "~ではありません ~でした ~じゃありません"
}

test "what follows a past or a closing form" {
  expect after([:past], "書いた") == "~ら ~り ~だろう"
  expect after([:negative, :past], "書かなかった") == "~です ~ら ~り ~だろう"
  expect after([:presumptive], "書く") == "~でしょう"
  expect after([:imperative], "書け") == ""
}

// A cell also names the class that comes out, and a wrong one changes how many chains follow it.
// These counts were read from the table, so they only show that it hasn't changed by accident.
test "each class keeps its number of chains" {
  expect chain_counts(:godan, "買う 書く 泳ぐ 話す 待つ 死ぬ 遊ぶ 読む 帰る")
    == [32767, 32767, 32767, 28655, 32767, 32767, 32767, 32767, 32767]
  expect chain_counts(:ichidan, "見る")
      + chain_counts(:suru, "する")
      + chain_counts(:kuru, "くる 来る")
    == [32724, 28655, 32724, 32724]
  expect chain_counts(:i_adjective, "高い")
      + chain_counts(:na_adjective, "静か")
      + chain_counts(:noun, "学生")
    == [2098, 2130, 72]
}

fn chain_counts(class: WordClass, bases: Str) -> List<Int> {
  words_of(class, bases).map(word => word.chains().size)
}
