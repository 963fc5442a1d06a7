// Which sounds the game asks for.
import test_tabs { wait }
import ./cook { start }

with test_tabs

data FakeAudio {}

FakeAudio is Audio {
  fn start(self, _cue: Cue) {}
}

test "a tap starts a sound only while the sound is on" with Audio = FakeAudio {} {
  cook = start("Practice")
  cook.tab.click("Sound")
  cook.tap(cook.on(0))
  expect Audio.start.calls.map(call => call.args.cue) == [:arrival]
  cook.tab.click("Sound")
  cook.tap(cook.on(1))
  expect Audio.start.calls.map(call => call.args.cue) == [:arrival, :pat]
}

test "the sound can be turned off, and stays off" {
  cook = start("Practice")
  expect cook.tab.attribute("Sound", "aria-pressed") == "true"
  cook.tab.click("Sound")
  cook.tab.reload()
  cook.tab.click("Practice")
  expect cook.tab.attribute("Sound", "aria-pressed") == "false"
}

test "each move asks for its own sound, and a refused one for none" with Audio = FakeAudio {} {
  cook = start("Practice")
  steps: List<(Duration, Text, List<Cue>)> = [
    (0s, "d", [:pat]),
    (0s, "u", []),
    (0s, "o", [:pour]),
    (0s, "g", [:sizzle]),
    (5s, "t", [:sizzle]),
    (5s, "g", [:pat]),
    (0s, "t", [:pat]),
    (0s, "s", [:coins]),
    (0s, "escape", []),
    (1s, "d g s", [:pat, :sizzle, :walkout]),
    (0s, "tab enter", [:pat]),
  ]

  for (pause, keys, cues) in steps {
    wait(pause)
    before = Audio.start.calls.size
    cook.keys(keys)
    expect Audio.start.calls[before..].map(call => call.args.cue) == cues
  }
}

test "an arrival, a tear and a customer who gives up each ask for a sound"
    with Audio = FakeAudio {} {
  set_time_limit(2m)
  cook = start("Morning rush")
  cook.tap(cook.on(0))
  cook.drag(cook.on(0, x: 44), cook.on(0, x: 260), hold: 2s)
  expect Set.of(Audio.start.calls.map(call => call.args.cue)) == Set.of([Cue.arrival, :pat, :rip])
  before = Audio.start.calls.size
  cook.hurry(119s)
  expect Audio.start.calls[before..].map(call => call.args.cue)
    == [:arrival, :arrival, :arrival, :arrival, :walkout]
}
