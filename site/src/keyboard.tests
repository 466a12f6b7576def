import test_tabs { BrowserTab, css, open_tab, wait }
import ./helpers/playing { finish_ride, ride_at, set_aim }
import ./helpers/reading { caption, text_of }

with test_tabs

test "Space launches from the slider too" {
  tab = open_tab("/")
  tab.press_in(css("input[aria-label=Aim]"), "space")
  expect tab.is_focused("Pause")
}

// A key that's held for a moment too long repeats.
fn long_press(tab: BrowserTab, key: Str, repeats: Int) {
  tab.key_down(key)
  for _ in 0..repeats { tab.key_repeat(key) }
  tab.key_up(key)
}

test "holding N moves on by one table" {
  tab = open_tab("/")
  long_press(tab, "n", 2)
  expect tab.texts(css("h2")) == ["Table 2 The Round Carafe"]
}

test "holding Space on the slider or the main button launches, and doesn't pause as well" {
  tab = open_tab("/")
  tab.focus(css(each("input[aria-label=Aim]", "#proceed")))
  long_press(tab, "space", 1)
  expect tab.is_visible("Pause")
}

test "every shortcut leaves the page the same whether it's tapped or held" {
  set_time_limit(120s)
  is_after_ride = each(false, true)
  (tapped, held) = (open_tab("/"), open_tab("/", browser: "other"))
  for key in Order.all.map(order => Text(order.keys)) + ["space"] {
    for tab in [tapped, held] {
      tab.reload()
      if is_after_ride { ride_at(tab, 180.0) } else { tab.focus(css("input[aria-label=Aim]")) }
    }

    tapped.press(key)
    long_press(held, key, 3)
    expect held.screen() == tapped.screen()
  }
}

test "Space pauses a ride after a click on the list of boundaries" {
  tab = open_tab("/")
  tab.set_frame_rate(10)
  tab.click("Launch")
  wait(1500ms)
  tab.click(css(".boundaries th", text: "Boundary"))
  tab.press("space")
  expect caption(tab) == "Paused."
}

test "until a ride ends, Space does what the main button says from every stop that isn't a button" {
  set_time_limit(120s)
  is_riding = each(false, true)
  tab = open_tab("/")
  tab.set_frame_rate(10)
  var stops_tried = 0
  for tabs in 1..=9 {
    tab.reload()
    if is_riding {
      tab.click("Launch")
      wait(1500ms)
    }

    tab.focus("Follow the glint")
    for _ in 0..tabs { tab.press("tab") }
    if tab.count(css("button:focus")) > 0 { continue }
    tab.press("space")
    expect tab.is_visible(if is_riding { "Resume" } else { "Pause" })
    stops_tried += 1
  }

  expect stops_tried > 0
}

test "Space launches after a click on an aim button, and pauses after a click on Sound" {
  tab = open_tab("/")
  tab.set_frame_rate(10)
  set_aim(tab, 79.0)
  tab.click("Aim clockwise")
  tab.press("space")
  expect tab.is_visible("Pause")
  tab.click("Sound")
  tab.press("space")
  expect caption(tab) == "Paused." and tab.attribute("Sound", "aria-pressed") == "false"
  tab.press("space")
  finish_ride(tab)
  expect caption(tab).starts_with("Seen!")
  tab.click("Aim again")
  expect tab.texts(css(".aim")) == ["79.5°"]
}

test "a button that's reached with Tab takes Space itself, even if it was clicked before" {
  tab = open_tab("/")
  if each(false, true) { tab.click("Aim clockwise") }
  set_aim(tab, 79.0)
  tab.press("tab")
  expect tab.is_focused("Aim clockwise")
  tab.press("space")
  expect tab.texts(css(".aim")) == ["79.5°"] and tab.is_visible("Launch")
}

// The screen writes these as [Launch], [Sound, on] or [Go to boundary 1, disabled].
fn enabled_buttons(tab: BrowserTab) -> List<Text> {
  shown = tab.screen().split('[').list()[1..].map(rest => Text(rest.cut(']').0))
  shown.filter(button => not button.ends_with("disabled")).map(button => Text(button.cut(',').0))
}

fn main_button(tab: BrowserTab) -> Text { text_of(tab, "#proceed") }

// No presses of Space leave the player aiming, one riding, and two paused.
fn reload_and_press_space(tab: BrowserTab, presses: Int) {
  tab.reload()
  for _ in 0..presses { tab.press("space") }
}

test "until a ride ends, Space does what the main button says, whatever was clicked or tapped" {
  set_time_limit(240s)
  (presses, is_tapped) = (each(0..3), each(false, true))
  tab = open_tab("/")
  reload_and_press_space(tab, presses)
  buttons = enabled_buttons(tab)
  expect buttons.size >= 8
  for button in buttons {
    reload_and_press_space(tab, presses)
    tab.press_in("Follow the glint", "tab")
    if is_tapped { tab.tap(button) } else { tab.click(button) }
    if tab.count(css("dialog[open]")) > 0 {
      for key in ["tab", "escape"] { tab.press(key) }
    }

    for _ in 0..2 {
      next = if main_button(tab) == "Pause" { "Resume" } else { "Pause" }
      switched_on = tab.count(css("header [aria-pressed=true]"))
      long_press(tab, "space", 1)
      expect main_button(tab) == next and tab.count(css("dialog[open]")) == 0
      expect tab.count(css("header [aria-pressed=true]")) == switched_on
    }
  }
}

test "after a click on the slider, Space launches and doesn't pause as well" {
  tab = open_tab("/")
  tab.click(css("input[aria-label=Aim]"))
  tab.press("space")
  expect main_button(tab) == "Pause"
}

test "in a dialog and after a ride, Space presses the button that has the focus" {
  tab = open_tab("/")
  tab.click("How to play")
  tab.press_in("Close", "space")
  expect tab.count(css("dialog[open]")) == 0 and main_button(tab) == "Launch"
  ride_at(tab, 180.0)
  tab.click("Sound")
  long_press(tab, "space", 1)
  expect tab.attribute("Sound", "aria-pressed") == "true" and main_button(tab) == "Aim again"
}

test "a Space that's held until the ride has ended doesn't repeat the last click either" {
  tab = open_tab("/")
  tab.set_frame_rate(10)
  set_aim(tab, 180.0)
  for button in ["Launch", "Pause", "Follow the glint"] { tab.click(button) }
  tab.key_down("space")
  finish_ride(tab)
  tab.key_repeat("space")
  tab.key_up("space")
  expect main_button(tab) == "Aim again"
  expect tab.attribute("Follow the glint", "aria-pressed") == "false"
}
