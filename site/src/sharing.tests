import test_tabs { BrowserTab, css, open_tab }
import ./helpers/laid_tables { block_and_prism, bubble }
import ./helpers/playing { arrange, open_my_table, ride_at, sit_at }
import ./helpers/reading { caption, count, saved_table, text_of }

with test_tabs

const address = "/#table=water,31_block,wood,12,70,22,0_prism,crystal,16,66,44,0_end"
const complaint = "That link isn't a table."

fn title(tab: BrowserTab) -> Text { text_of(tab, "main h2") }

test "Share shows the whole link and copies it, while aiming or arranging or at a shared table" {
  tab = open_my_table(block_and_prism())
  match each(0, 1, 2) {
    0 => {}
    1 => tab.click("Arrange")
    else => tab.visit(address)
  }

  tab.click("Share")
  shown = tab.value("Link")
  expect shown.starts_with("http") and shown.ends_with(address) and tab.copied() == shown
  expect tab.is_visible("The link is copied. It holds the whole table.") and tab.is_focused("Link")
}

test "a shared table plays the same way, can't be arranged, and leaves My Table alone" {
  tab = open_my_table(bubble())
  tab.visit(address)
  if each(false, true) { tab.reload() }
  expect title(tab) == "A Shared Table" and count(tab) == 3
  expect tab.is_visible("Keep") and not tab.is_visible("Arrange")
  ride_at(tab, 35.5)
  expect caption(tab) == "Seen! The straw seems to be on the ceiling, 21.7 cm from where it is."
  expect tab.texts(css(".controls .primary")) == ["Keep"] and tab.count("Keep") == 1
  expect tab.texts(css(".total")) == ["0 of 24"] and not tab.is_visible(complaint)
  sit_at(tab, "My Table")
  expect count(tab) == 1 and saved_table(tab) == bubble() and tab.address() == "/"
}

test "Keep makes it My Table, and Undo takes that back" {
  tab = open_my_table(bubble())
  tab.visit(address)
  sit_at(tab, "My Table")
  tab.visit(address)
  tab.click("Keep")
  expect title(tab) == "My Table" and count(tab) == 3 and saved_table(tab) == block_and_prism()
  tab.click("Arrange")
  tab.click("Undo")
  expect count(tab) == 1 and saved_table(tab) == bubble() and tab.is_disabled("Undo")
}

test "a link that's opened while arranging ends that, and Back leaves the shared table" {
  tab = arrange(bubble())
  tab.visit(address)
  expect title(tab) == "A Shared Table" and tab.is_visible("Launch")
  tab.back()
  expect title(tab) == "Table 1 Tap Water"
  tab.forward()
  expect title(tab) == "A Shared Table"
}

test "a link that isn't a table says so, opens the usual table, and changes nothing" {
  set_time_limit(120s)
  first = open_my_table(bubble())
  sit_at(first, "Tap Water")
  ride_at(first, 80.0)
  for broken in [
    Text(address.first_bytes(address.size - 1)),
    "/#table=water,31{"_ball,ice,8,56,24,0".repeat(9)}_end",
    "/#table=water,31_block,glass,8,60,3,0_end",
    "/#table=%ff%",
    "/#table=",
  ] {
    tab = open_tab(broken)
    expect tab.is_visible(complaint) and title(tab) == "Table 2 The Round Carafe"
    expect saved_table(tab) == bubble() and tab.texts(css(".total")) == ["2 of 24"]
    tab.close()
  }

  first.visit(address)
  first.visit("/#table=water")
  expect first.is_visible(complaint) and title(first) == "Table 2 The Round Carafe"
  if each(false, true) { first.press("n") } else { first.visit(address) }
  expect not first.is_visible(complaint)
}
