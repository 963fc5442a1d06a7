// Which sounds the game asks for.
import test_tabs
import ./cook { start }

with test_tabs

data FakeAudio {}

FakeAudio is Audio {
  fn start(self, _cue: Cue) {}
}

test "a tap starts a sound only while the sound is on" with Audio = FakeAudio {} {
  cook = start("Practice")
  cook.tab.click("Sound")
  cook.tap(cook.on(0))
  expect Audio.start.calls.map(call => call.args.cue) == [:arrival]
  cook.tab.click("Sound")
  cook.tap(cook.on(1))
  expect Audio.start.calls.map(call => call.args.cue) == [:arrival, :pat]
}

test "the sound can be turned off, and stays off" {
  cook = start("Practice")
  expect cook.tab.attribute("Sound", "aria-pressed") == "true"
  cook.tab.click("Sound")
  cook.tab.reload()
  cook.tab.click("Practice")
  expect cook.tab.attribute("Sound", "aria-pressed") == "false"
}
