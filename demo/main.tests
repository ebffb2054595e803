import system { FakeLog, FakeStdout }

test "the demo builds, unwinds and rewrites" {
  var stdout = FakeStdout.new()
  code = with Console = edit stdout, Log = FakeLog.new() { main() }
  expect code == 0
  expect stdout.out.utf8_lossy().lines() == [
    "食べさせられなかった",
    "行く [te, progressive, polite, negative]",
    "行う [te, progressive, polite, negative]",
    "何も食べなかったよ。 → 何も食べませんでしたよ。",
    "ここは静かだね。 → ここは静かですね。",
    "昨日行った。 → (the sentence could become 昨日行きました。 or 昨日行いました。)",
  ]
}
