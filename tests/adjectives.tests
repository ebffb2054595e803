import katsuyo { NotAccepted, Word }

test "an i-adjective" {
  word = Word("高い", :i_adjective)
  expect word.build([:negative]) == "高くない"
  expect word.build([:past]) == "高かった"
  expect word.build([:negative, :past]) == "高くなかった"
  expect word.build([:negative, :negative]) == "高くなくない"
  expect word.build([:te]) == "高くて"
  expect word.build([:provisional]) == "高ければ"
  expect word.build([:continuative]) == "高く"
  expect word.build([:presumptive]) == "高いだろう"
  expect word.build([:past, :conditional]) == "高かったら"
}

test "a chain is in the order that its endings are written" {
  word = Word("高い", :i_adjective)
  expect word.build([:polite]) == "高いです"
  expect word.build([:past, :polite]) == "高かったです"
  expect word.build([:negative, :polite]) == "高くないです"
  expect word.build([:polite, :negative, :past]) == "高くありませんでした"
  expect word.build([:polite, :past]) fails NotAccepted { .. }
}

test "a na-adjective or a noun takes the copula's forms" {
  word = Word("自由", each(:na_adjective, :noun))
  expect word.build([]) == "自由"
  expect word.build([:copula]) == "自由だ"
  expect word.build([:past]) == "自由だった"
  expect word.build([:negative, :past]) == "自由ではなかった"
  expect word.build([:casual_negative]) == "自由じゃない"
  expect word.build([:te]) == "自由で"
  expect word.build([:provisional]) == "自由なら"
  expect word.build([:polite]) == "自由です"
  expect word.build([:polite, :past]) == "自由でした"
  expect word.build([:polite, :negative]) == "自由ではありません"
  expect word.build([:polite, :casual_negative, :past]) == "自由じゃありませんでした"
  expect word.build([:presumptive, :polite]) == "自由でしょう"
}

test "only a na-adjective takes な and に" {
  expect Word("静か", :na_adjective).build([:attributive]) == "静かな"
  expect Word("静か", :na_adjective).build([:continuative]) == "静かに"
  expect Word("学生", :noun).build([each(:attributive, :continuative)]) fails NotAccepted { .. }
}

expect Word("高い", :i_adjective).build([:copula]) fails NotAccepted { .. }
expect Word("高い", :i_adjective).build([:imperative]) fails NotAccepted { .. }
