// What the gauges read.
import system { FakeDisk }
import ./helpers/game { at_sea }

with Fs, Disk, FileInfo, FileControl = FakeDisk.new()

expect describe_push(0.0) == "slack"
expect describe_push(0.3) == "pushing off ↓"
expect describe_push(-0.9) == "sucking in ↑↑↑"
expect describe_hatch(-12.0) == "12.0 m astern ←"
expect describe_pace(0.1) == "matched"
expect describe_pace(-2.0) == "2.0 kn dropping back"
expect describe_gap(3.0, -0.5) == "3.0 m closing ↑"

test "the gauge shows an order at once, and the engine catching up later" {
  var game = at_sea()
  expect game.press("dddddd").contains("━━━━━━━━·····◆······· 14.5 kn")
  expect game.wait(50).contains("━━━━━━━━━━━━━◆······· 14.5 kn")
}
