import test_tabs { BrowserTab, css, open_tab, wait }
import ./helpers/playing { finish_ride, ride_at, set_aim, sit_at, take_up }
import ./helpers/reading { caption, cells, path_of }

test "a hint always has its aim inside it" (level: Level, progress: Progress) {
  hint = hint_for(level, progress)
  aim = if hint.is_for_special { special_aim(level) } else { winning_aim(level) }
  expect hint.from < aim < hint.to
}

test "a laid table's hint is ten degrees of the slider, which hold an aim that gets there" {
  expect hint_among([]) is none
  for half_degrees in -360..360 {
    hint = hint_among([half_degrees]) else panic("there's no hint")
    expect -180.0 <= hint.from <= F64(half_degrees) / 2.0 < hint.to <= 180.0
      and hint.to == hint.from + 10.0
  }
}

test "the hint is for the eye at first, and then for the special star" with test_tabs {
  tab = open_tab("/")
  sit_at(tab, "The Proposal")
  tab.click("Hint")
  expect caption(tab) == "Try aiming between 70° and 80°." and tab.count(css(".hint-fan")) == 1
  ride_at(tab, 72.0)
  tab.click("Aim again")
  expect tab.count(css(".hint-fan")) == 0
  tab.click("Hint")
  expect caption(tab) == "For the second star, try aiming between 80° and 90°."
}

test "the last three trails stay on the table, until another table is chosen" with test_tabs {
  tab = open_tab("/")
  for aim in [180.0, 170.0, 160.0, 175.0] {
    ride_at(tab, aim)
    tab.click("Aim again")
  }

  expect tab.count(css(".old-trail")) == 3
  sit_at(tab, "Soda")
  expect tab.count(css(".old-trail")) == 0
}

test "after a miss, H or the button shows the hint beside the ending" with test_tabs {
  tab = open_tab("/")
  ride_at(tab, 0.0)
  if each(true, false) { tab.press("h") } else { tab.click("Hint") }
  expect caption(tab) == "Missed. You hit the ceiling. Try aiming between 75° and 85°."
  expect tab.is_visible("1 boundary") and cells(tab).size == 5
}

// These are all at The Round Carafe.
table Situation | aim: F64 | has_button: Bool {
  aiming        | 180.0    | true
  riding        | 180.0    | false
  paused        | 180.0    | false
  missed        | 180.0    | true
  trapped       | 43.0     | true
  seen          | 88.0     | false
  replaying     | 180.0    | true
}

fn get_into(tab: BrowserTab, situation: Situation) {
  tab.set_frame_rate(10)
  tab.press("n")
  set_aim(tab, situation.aim)
  if situation == :aiming { return }
  tab.click("Launch")
  wait(300ms)
  match situation {
    :riding => {}
    :paused => tab.click("Pause")
    else => finish_ride(tab)
  }

  if situation == :replaying {
    tab.press("r")
    wait(300ms)
  }
}

fn ride_on_show(tab: BrowserTab) -> List<Text> {
  tab.texts(css(".controls, .loupe, .boundaries")) + [path_of(tab, ".trail")]
}

test "in every situation, H shows the hint at once and changes nothing else" with test_tabs {
  set_time_limit(120s)
  situation = Situation.all[each(0..Situation.all.size)]
  tab = open_tab("/")
  get_into(tab, situation)
  expect tab.is_visible("Hint") == situation.has_button and tab.count(css(".hint-fan")) == 0
  (said, shown) = (caption(tab), ride_on_show(tab))
  tab.press("h")
  advice = if situation == :seen {
    "For the second star, try aiming between 95° and 105°."
  } else {
    "Try aiming between 85° and 95°."
  }

  expect caption(tab) == if situation == :aiming { Text(advice) } else { "{said} {advice}" }
  expect tab.count(css(".hint-fan")) == 1 and ride_on_show(tab) == shown
}

test "a hint is put away for the next ride, and comes back for aiming" with test_tabs {
  tab = open_tab("/")
  tab.press("h")
  ride_at(tab, 180.0)
  expect caption(tab) == "Missed. You hit the table." and tab.count(css(".hint-fan")) == 0
  tab.click("Aim again")
  expect caption(tab) == "Try aiming between 75° and 85°."
}

test "H does nothing in a dialog" with test_tabs {
  tab = open_tab("/")
  for key in ["?", "h", "escape"] { tab.press(key) }
  expect tab.count(css(".hint-fan")) == 0
}

test "a hint from mid-ride stays to its end, goes when it's taken up, and is back for aiming"
    with test_tabs {
  tab = open_tab("/")
  tab.set_frame_rate(10)
  set_aim(tab, 77.0)
  tab.click("Launch")
  wait(1s)
  tab.click("Pause")
  tab.press("h")
  tab.click("Resume")
  finish_ride(tab)
  expect caption(tab) == "Missed. You hit the wall. Try aiming between 75° and 85°."
  take_up(tab, 2.0)
  expect caption(tab) == "Paused." and tab.count(css(".hint-fan")) == 0
  tab.click("Aim again")
  expect caption(tab) == "Try aiming between 75° and 85°."
  expect tab.count(css(".hint-fan")) == 1 and tab.count(css(".old-trail")) == 2
}
