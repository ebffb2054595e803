// The irregular forms that a word is given without its user having to list them.
import ./grammar { Class, Ending }
import ./word { WordClass }

pub data Irregular { chain: List<Ending>, form: Text }

fn Irregular.new(take chain: List<Ending>, form: Str) -> Irregular { Irregular { chain, form } }

// A compound conjugates like its last part, so these are matched at the end of a base.
const iku: List<Text> = ["行く", "逝く", "往く", "いく"]
const tou: List<Text> = ["問う", "請う", "乞う", "恋う"]
const aru: List<Text> = ["ある", "有る", "在る"]
const kureru: List<Text> = ["呉れる", "てくれる", "でくれる"]

const honorific: List<Text> = [
  "なさる", "為さる", "くださる", "下さる", "いらっしゃる", "おっしゃる", "仰る", "仰有る",
  "ござる", "御座る",
]

pub fn well_known(base: Str, class: WordClass) -> List<Irregular> {
  claim every root: Class {
    if word.is_in(root, class) and base.ends_with(root.tail) {
      every known in result { fits(known, root) }
    }
  }

  match class {
    :godan => of_godan(base)
    // おくれる and かくれる are regular.
    :ichidan if base == "くれる" or ends_with_any(base, kureru) => [
      Irregular([:imperative], base.trim_suffix("る")),
    ]
    :i_adjective => of_adjective(base)
    else => []
  }
}

fn of_godan(base: Str) -> List<Irregular> {
  if ends_with_any(base, iku) { return te_and_past(base.trim_suffix("く") + "っ") }
  if base.strip_suffix("ゆく") is some(front) { return te_and_past("{front}いっ") }
  if ends_with_any(base, tou) { return te_and_past(base) }

  // This comes before ある, which 仰有る only looks like.
  if ends_with_any(base, honorific) {
    front = base.trim_suffix("る")
    return [Irregular([:polite], "{front}います"), Irregular([:imperative], "{front}い")]
  }

  if base == "である" {
    return [Irregular([:negative], "ではない"), Irregular([:polite, :negative], "ではありません")]
  }

  aru.filter_map(name => Irregular([:negative], "{try base.strip_suffix(name)}ない"))
}

fn te_and_past(stem: Str) -> List<Irregular> {
  [Irregular([:te], "{stem}て"), Irregular([:past], "{stem}た")]
}

fn of_adjective(base: Str) -> List<Irregular> {
  if base == "ない" or base == "無い" {
    return [Irregular([:excessive], base.trim_suffix("い") + "さすぎる")]
  }

  // かわいい isn't a compound of いい.
  if base.ends_with("かわいい") { return [] }
  front = base.strip_suffix("いい") else return []
  [
    Irregular([:negative], "{front}よくない"),
    Irregular([:past], "{front}よかった"),
    Irregular([:te], "{front}よくて"),
    Irregular([:provisional], "{front}よければ"),
    Irregular([:continuative], "{front}よく"),
    Irregular([:excessive], "{front}よすぎる"),
    Irregular([:polite, :negative], "{front}よくありません"),
  ]
}

fn ends_with_any(base: Str, names: [Text]) -> Bool { names.any(name => base.ends_with(name)) }

// Whether the form can be listed for a word of that class.
pub spec fn fits(known: Irregular, root: Class) -> Bool {
  known.chain.size > 0
    and known.form.size > 0
    and grammar.class_reached(root, known.chain) is some(last)
    and known.form.bytes.ends_with(last.tail)
}
