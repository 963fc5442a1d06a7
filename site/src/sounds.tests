import test_tabs
import ./cook { start }

data FakeAudio {}

FakeAudio is Audio {
  fn start(self, _cue: Cue) {}
}

test "a tap starts a sound only while the sound is on" with test_tabs, Audio = FakeAudio {} {
  cook = start("Practice")
  cook.tab.click("Sound")
  cook.tap(cook.on(0))
  expect Audio.start.calls.map(call => call.args.cue) == [:arrival]
  cook.tab.click("Sound")
  cook.tap(cook.on(1))
  expect Audio.start.calls.map(call => call.args.cue) == [:arrival, :pat]
}
