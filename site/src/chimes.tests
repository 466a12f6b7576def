import test_tabs { BrowserTab, css, open_tab, wait }
import ./helpers/playing { ride_at, sit_at }
import ./helpers/reading { caption }

type Listener {}

Listener is Speaker {
  fn play(self, _pitch: F64, _delay: F64) {}
}

with test_tabs, Speaker = Listener {}

fn notes() -> List<F64> { Speaker.play.calls.map(call => call.args.pitch) }

// At Tap Water the glint goes into glass and then air, before it's seen.
const on_the_way: List<F64> = [523.3, 880.0]
const fanfare: List<F64> = [523.3, 659.3, 784.0, 1046.5]

fn watch_replay(tab: BrowserTab) {
  tab.click(css("button", text: "Replay"))
  wait(5s)
}

test "with the sound on, notes are played in the ride, at its end and in the replay" {
  tab = open_tab("/")
  ride_at(tab, 80.0)
  expect notes() == on_the_way + fanfare
  watch_replay(tab)
  expect notes() == on_the_way + fanfare + on_the_way
}

test "with the sound off, none is played, until it's turned on again" {
  tab = open_tab("/")
  tab.click("Sound")
  ride_at(tab, 80.0)
  watch_replay(tab)
  expect caption(tab).starts_with("Seen!") and notes().is_empty()
  tab.click("Sound")
  watch_replay(tab)
  expect notes() == on_the_way
}

test "a miss ends on two low notes" {
  ride_at(open_tab("/"), 0.0)
  expect notes() == [880.0, 196.0, 164.8]
}

test "a reflection is an octave above the note of the material that it's in" {
  tab = open_tab("/")
  sit_at(tab, "Neat Grenadine")
  ride_at(tab, 45.0)
  expect notes().first() == 1174.6
}

test "the sound stays off after a reload" {
  tab = open_tab("/")
  expect tab.attribute("Sound", "aria-pressed") == "true"
  tab.press("s")
  tab.reload()
  expect tab.attribute("Sound", "aria-pressed") == "false"
}
