// A plain question has no だ.
import katsuyo { Lexicon, Word }
import unicode
import ./samples { conjunctions, everyday, plain, questions, statements }

test "だ is dropped just in a question" {
  for particle in statements + conjunctions {
    expect plain("学生です{particle}。") == "学生だ{particle}。"
  }

  for close in questions + ["?", "？", "！？」"] {
    expect plain("学生です{close}") == "学生{close}"
  }

  expect plain("学生ですよね？") == "学生だよね？"
  expect plain("学生でしたか。") == "学生だったか。"
  expect plain("学生だか。") == "学生だか。"
  expect plain("誰？学生です。") == "誰？学生だ。"
}

// Unicode says which characters are ways to write ?, apart from the emoji and the interrobang.
test "a mark asks just if it's a kind of question mark" {
  lexicon = Lexicon([Word("学生", :noun)])
  for code in 0..0x20000 {
    mark = Char.of(u32(code)) else continue
    if not unicode.is_punctuation_or_symbol(mark) { continue }
    asks = unicode.nfkc("{mark}").contains("?") or mark is '❓' | '❔' | '‽'
    expect lexicon.with_politeness("学生です{mark}", :plain)
      == if asks { "学生{mark}" } else { "学生だ{mark}" }
  }
}

test "a question that ends in an emoji mark drops its だ" {
  expect everyday().with_politeness("学生です❓", :plain) == "学生❓"
  expect everyday().with_politeness("静かです⁉️", :plain) == "静か⁉️"
}
