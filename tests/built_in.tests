// Which words get built-in irregular forms. Each spelling is tried alone, inside longer words and
// in the other classes, so that one that's matched too widely or too narrowly is caught.
import katsuyo { Ending, Word, WordClass }

// Whether a longer word that ends in the spelling conjugates as it does.
type Reach = alone | compounds

// A spelling, its class and reach, and each of its irregular forms.
const spellings: List<(Text, WordClass, Reach, Text)> = [
  ("行く", :godan, :compounds, "行った 行って"),
  ("逝く", :godan, :compounds, "逝った 逝って"),
  ("往く", :godan, :compounds, "往った 往って"),
  ("いく", :godan, :compounds, "いった いって"),
  ("ゆく", :godan, :compounds, "いった いって"),
  ("問う", :godan, :compounds, "問うた 問うて"),
  ("請う", :godan, :compounds, "請うた 請うて"),
  ("乞う", :godan, :compounds, "乞うた 乞うて"),
  ("恋う", :godan, :compounds, "恋うた 恋うて"),
  ("ある", :godan, :compounds, "ない"),
  ("有る", :godan, :compounds, "ない"),
  ("在る", :godan, :compounds, "ない"),
  ("である", :godan, :alone, "ではない ではありません"),
  ("なさる", :godan, :compounds, "なさいます なさい なさいません"),
  ("為さる", :godan, :compounds, "為さいます 為さい 為さいません"),
  ("くださる", :godan, :compounds, "くださいます ください くださいません"),
  ("下さる", :godan, :compounds, "下さいます 下さい 下さいません"),
  ("いらっしゃる", :godan, :compounds, "いらっしゃいます いらっしゃい いらっしゃいません"),
  ("おっしゃる", :godan, :compounds, "おっしゃいます おっしゃい おっしゃいません"),
  ("仰る", :godan, :compounds, "仰います 仰い 仰いません"),
  ("仰有る", :godan, :compounds, "仰有います 仰有い 仰有いません"),
  ("ござる", :godan, :compounds, "ございます ござい ございません"),
  ("御座る", :godan, :compounds, "御座います 御座い 御座いません"),
  ("くれる", :ichidan, :alone, "くれ"),
  ("呉れる", :ichidan, :compounds, "呉れ"),
  ("てくれる", :ichidan, :compounds, "てくれ"),
  ("でくれる", :ichidan, :compounds, "でくれ"),
  ("ない", :i_adjective, :alone, "なさすぎる"),
  ("無い", :i_adjective, :alone, "無さすぎる"),
  (
    "いい",
    :i_adjective,
    :compounds,
    "よくない よかった よくて よければ よく よすぎる よくありません",
  ),
  ("かわいい", :i_adjective, :compounds, ""),
]

// The longest spelling that reaches the word decides, so 仰有る isn't a compound of 有る.
fn expected_forms(word: Word) -> List<Text> {
  reaching = spellings.filter(((spelling, class, reach, _)) => {
    class == word.class
      and if reach == :alone { word.base == spelling } else { word.base.ends_with(spelling) }
  })

  (spelling, _, _, forms) = reaching.max_by(row => row.0.size) else return []
  forms.words().map(form => word.base.trim_suffix(spelling) + form)
}

// The forms that differ from those of a regular word with the same last kana.
fn irregular_forms(word: Word) -> List<Text> {
  var stem = copy word.base
  last = stem.pop() else panic("a base isn't empty")
  regular = Word("x{last}", word.class)
  var forms = List<Text>()
  chains: List<List<Ending>> = Ending.all.map(ending => [ending])
  for chain in chains + [[:polite, :negative]] {
    usual = regular.build(chain) catch _ { continue }
    form = word.build(chain)
    if form != stem + usual.trim_prefix("x") { forms.push(form) }
  }

  forms
}

test "a word has just the irregular forms of the spelling that reaches it" {
  (spelling, _, _, _) = each(spellings)
  kana = spelling.char_list().map(c => "{c}")
  longer = "お 少 ぶさ 読ん 持って 読んで ネコ".words().map(front => front + spelling)
  lookalikes = [
    "{spelling}ま{kana[kana.size - 1]}",
    "お{spelling}ま{kana[kana.size - 1]}",
    "ま{kana[1..].join("")}",
  ]

  for base in [spelling] + longer + lookalikes {
    for class in [WordClass.godan, :ichidan, :i_adjective, :na_adjective, :noun] {
      word = Word(base, class) catch _ { continue }
      expect irregular_forms(word).sorted() == expected_forms(word).sorted()
    }
  }
}
