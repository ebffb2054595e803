// Compares `switch_message` with a slow model, which goes by the rules' words, one character at a
// time. Only the switch of a single sentence is shared.
import katsuyo { LeftSentence, Lexicon, Politeness, SwitchedMessage, WhyLeft, Word }
import unicode

const lexicon: Lexicon = Lexicon([
  Word("行く", :godan),
  Word("行う", :godan),
  Word("雨", :noun),
]) catch _ {
  panic("these are words")
}

const openings: List<Char> = ['「', '『', '（', '(']
const closings: List<Char> = ['」', '』', '）', ')']

// Each pair, as the places of its brackets, in the order that they close.
fn pairs_of(chars: [Char]) -> List<(Int, Int)> {
  var pairs = List<(Int, Int)>()
  for close, c in chars {
    kind = closings.find(c) else continue
    for open in reverse 0..close {
      if chars[open] == openings[kind] and not pairs.any(pair => pair.0 == open) {
        pairs.push((open, close))
        break
      }
    }
  }

  pairs
}

fn is_mark(c: Char) -> Bool { c.is_space() or unicode.is_punctuation_or_symbol(c) }

fn is_stop(c: Char?) -> Bool { c is some('。' | '！' | '？' | '!' | '?') }

fn text_of(chars: [Char]) -> Text { chars.map(c => "{c}").join("") }

// Where each link starts and ends.
fn links_of(chars: [Char], pairs: [(Int, Int)]) -> List<(Int, Int)> {
  var links = List<(Int, Int)>()
  for start, first in chars {
    if first != 'h' { continue }
    rest = text_of(chars[start..])
    if not rest.starts_with("http://") and not rest.starts_with("https://") { continue }
    var end = start
    while chars.get(end) is some(c) and not c.is_space() and c is not '。' | '、' | '！' | '？' {
      if pairs.any(((open, close)) => open < start and close == end) { break }
      end += 1
    }

    links.push((start, end))
  }

  links
}

fn is_linked(chars: [Char], pairs: [(Int, Int)], at: Int) -> Bool {
  links_of(chars, pairs).any(((start, end)) => start <= at < end)
}

// Where each piece starts and ends.
fn pieces_of(chars: [Char], pairs: [(Int, Int)]) -> List<(Int, Int)> {
  var pieces = List<(Int, Int)>(), start = 0
  for at, c in chars {
    if pairs.any(((open, close)) => open < at < close) { continue }
    next = chars.get(at + 1)
    is_query = c is '!' | '?' and next is some('a'..='z' | 'A'..='Z' | '0'..='9')
    if is_stop(c) and not is_stop(next) and not is_query and not is_linked(chars, pairs, at) {
      pieces.push((start, at + 1))
      start = at + 1
    }

    if c == '\n' or c == '\r' {
      break_start = if c == '\n' and chars.get(at - 1) == '\r' { at - 1 } else { at }
      if chars.get(break_start - 1) == '、' { continue }
      pieces.push((start, at))
      start = at + 1
    }
  }

  pieces + [(start, chars.size)]
}

type Answer = became(Text) | left(WhyLeft)

fn answer(chars: [Char], pairs: [(Int, Int)], start: Int, end: Int, target: Politeness) -> Answer {
  // Walks back over closing marks and remarks, to the end of the final word and its particle.
  var cut = end, marks = ""
  while cut > start {
    if pairs.first_where(pair => pair.1 == cut - 1) is some((open, _)) {
      cut = open
      while pairs.first_where(pair => pair.0 < cut <= pair.1) is some((crossed, _)) {
        cut = crossed
      }

      if [chars[open], chars[cut]].any(c => c is '「' | '『') { return :left(:quoted) }
    } else if is_mark(chars[cut - 1]) {
      cut -= 1
      marks = "{chars[cut]}{marks}"
    } else {
      break
    }
  }

  if cut == start or is_linked(chars, pairs, cut - 1) { return :left(:quoted) }
  (body, close) = (text_of(chars[start..cut]), text_of(chars[cut..end]))
  if target == :polite and body.ends_with("雨") and marks.chars.all(c => c.is_space()) {
    return :left(:heading)
  }

  new = lexicon.with_politeness(body + marks, target) catch refusal {
    :ambiguous(choices) = refusal else return :left(:refused(refusal))
    return :left(:refused(:ambiguous(choices.map(choice => choice.trim_suffix(marks) + close))))
  }

  :became(new.trim_suffix(marks) + close)
}

fn model(message: Str, target: Politeness) -> SwitchedMessage {
  chars = message.char_list()
  pairs = pairs_of(chars)
  var text = "", left = List<LeftSentence>(), done = 0
  for (start, end) in pieces_of(chars, pairs) {
    if chars[start..end].all(is_mark) { continue }
    match answer(chars, pairs, start, end, target) {
      :became(new) => {
        text.add(text_of(chars[done..start]) + new)
        done = end
      }
      :left(reason) => left.push(LeftSentence {
        start: text_of(chars[..start]).size,
        end: text_of(chars[..end]).size,
        reason,
      })
    }
  }

  SwitchedMessage { text: text + text_of(chars[done..]), left }
}

const words: List<Text> = [
  "行きます", "行く", "行った", "行け", "雨", "田中", "です", "だ", "か", "a",
]

const punctuation: List<Text> = ["。", "？", "!", "?", "、", "\n", "\r", " ", "😀"]
const brackets: List<Text> = (openings + closings).map(c => "{c}")
const tokens: List<Text> = words + punctuation + brackets

// Links hide most of what follows them, so messages are drawn both with and without these.
const link_tokens: List<Text> = ["http://", "https://", "/", "！", "\u{3000}"]

type Picks = List<u8> where it.size <= 60

test "a drawn message is switched as the model says" (picks: Picks, target: Politeness) {
  for parts in [tokens, tokens + link_tokens] {
    message = picks.map(pick => parts[Int(pick) % parts.size]).join("")
    expect lexicon.switch_message(message, target) == model(message, target)
  }
}

// Every text of up to this many of the parts.
fn texts(parts: [Text], most: Int) -> List<Text> {
  if most == 0 { return [""] }
  [""] + texts(parts, most - 1).flat_map(text => parts.map(part => text + part))
}

test "every short message of brackets is switched as the model says" {
  set_time_limit(120s)
  for message in texts(["雨。", "雨", "「", "」", "（", "）", "(", ")"], 5) {
    expect lexicon.switch_message(message, :polite) == model(message, :polite)
  }
}

test "every short message of stops and line breaks is switched as the model says" {
  set_time_limit(120s)
  for message in texts(["雨", "a", "。", "?", "、", "\n", "\r"], 5) {
    expect lexicon.switch_message(message, :polite) == model(message, :polite)
  }
}

test "every short message with a link is switched as the model says" {
  set_time_limit(120s)
  for message in texts(["http://", "雨", "?", " ", "。", "（", "）"], 5) {
    if not message.contains("http://") { continue }
    expect lexicon.switch_message(message, :polite) == model(message, :polite)
  }
}

// Each of the nouns can span a link's end, and has a listed form that would change or move it.
test "a message and its choices have the same links, whatever the words" {
  set_time_limit(120s)
  var spanning = lexicon
  for base in ["雨 雪", " 雪", "、雪"] {
    var noun = Word(base, :noun)
    noun.list_irregular([:polite], "です")
    spanning.add(noun)
  }

  for rest in texts(["雨", "雪。", "行った", "?", " ", "、", "（", "）"], 4) {
    message = "http://{rest}"
    SwitchedMessage { text, left } = spanning.switch_message(message, :polite)
    expect linked(text) == linked(message)
    for LeftSentence { start, end, reason } in left {
      :refused(:ambiguous(choices)) = reason else continue
      for choice in choices {
        expect linked(message[..start] + choice + message[end..]) == linked(message)
      }
    }
  }
}

fn linked(text: Str) -> List<Text> {
  chars = text.char_list()
  links_of(chars, pairs_of(chars)).map(((start, end)) => text_of(chars[start..end]))
}

test "any text at all keeps what's in its pairs, and its report lies in it" (
  front: Text,
  picks: Picks,
  back: Text,
  target: Politeness,
) {
  message = front + picks.map(pick => tokens[Int(pick) % tokens.size]).join("") + back
  SwitchedMessage { text, left } = lexicon.switch_message(message, target)
  expect bracketed(text) == bracketed(message)
  expect left.all(each => text.contains(message[each.start..each.end]))
}

fn bracketed(text: Str) -> List<Text> {
  chars = text.char_list()
  pairs_of(chars).map(((open, close)) => text_of(chars[open..=close]))
}
