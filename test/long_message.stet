// A message of 100,000 sentences takes about as long as those sentences do one by one, however many
// brackets and links it has.
import katsuyo { Lexicon, Word }

const count = 100_000

fn main() -> u8 {
  (polite, plain) = ("行きます。".repeat(count), "行く。".repeat(count))
  deep = "「（".repeat(count) + polite + "」）".repeat(count)
  remarks = "（笑）".repeat(count)
  links = "http://あ?".repeat(count) + " " + "（http://あ）".repeat(count)
  link_polite = links + "http://あ 行きます。".repeat(count / 10)
  link_plain = links + "http://あ 行く。".repeat(count / 10)
  passed = [
    keeps_up("行きます。", link_polite + polite, link_plain + plain),
    keeps_up("行きます。", "{deep}{polite}行きます{remarks}", "{deep}{plain}行く{remarks}"),
    keeps_up("「行きます）。", "「行きます）。".repeat(count), "「行く）。".repeat(count)),
    keeps_up(
      "「あ」行きます。",
      "「あ」行きます（笑）。".repeat(count),
      "「あ」行く（笑）。".repeat(count),
    ),
  ]

  if passed.has(false) { 1 } else { 0 }
}

// Whether the message becomes `expected`, in about the time that `count` such sentences take alone.
fn keeps_up(sentence: Str, message: Str, expected: Str) -> Bool {
  lexicon = Lexicon([Word("行く", :godan)])
  start = Clock.monotonic()
  for _ in 0..count / 10 { _ = lexicon.with_politeness(sentence, :plain) }  // A tenth is enough.
  middle = Clock.monotonic()
  switched = lexicon.switch_message(message, :plain)
  (alone, together) = ((middle - start) * 10, Clock.monotonic() - middle)

  is_right = switched.text == expected and switched.left.is_empty()
  Console.print("{message.size} bytes, right: {is_right}, in {together}, one by one in {alone}")

  // This leaves room for a busy machine. Work that's quadratic would take far longer.
  is_right and together < alone * 4
}
