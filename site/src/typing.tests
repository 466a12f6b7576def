// What becomes of a number that's typed without Enter.
import json
import test_tabs { BrowserTab, css, wait }
import ./helpers/laid_tables { laid, table_of }
import ./helpers/playing { enter, set_aim }
import ./helpers/reading { count, refusal, saved_table, stage }
import ./helpers/screens { Screen, desk, phone }
import ./laying/arrangement { Arrangement }

with test_tabs

const size = "Size (cm)"
const eye = "Eye height (cm)"

// The ball is at 28 cm across and the block at 33, both 12 cm up, and the block is picked.
fn lay_ball_and_block(screen: Screen) -> BrowserTab {
  tab = screen.open()
  for button in ["Tables", "My Table", "Arrange", "Add ball", "Add block"] {
    screen.press(tab, button)
  }

  tab
}

const ball_and_block =
  table_of([laid(:ball, "glass", 4.0, 28.0, 12.0), laid(:block, "glass", 4.0, 33.0, 12.0)])

// Presses on the picture, level with both pieces, and lets go that far above.
fn drag_up(screen: Screen, tab: BrowserTab, across: F64, centimeters: F64) {
  (x, y) = (across * 20.0, 360.0 - centimeters * 20.0)
  if screen.is_touched {
    tab.finger_down(stage(), x, 360.0)
    if centimeters > 0.0 { tab.finger_move(stage(), x, y) }
    tab.finger_up()
  } else {
    tab.point_at(stage(), x, 360.0)
    tab.pointer_down()
    tab.point_at(stage(), x, y)
    tab.pointer_up()
  }
}

test "on a phone, a typed size is kept when another piece is tapped in the picture" {
  set_time_limit(120s)
  tab = lay_ball_and_block(phone(390, 844))
  tab.type(size, "8")
  drag_up(phone(390, 844), tab, 28.0, 0.0)
  expect tab.attribute("1. Glass ball", "aria-pressed") == "true" and tab.value(size) == "4"
  tab.reload()
  for button in ["Tables", "My Table", "Arrange", "2. Glass block"] { tab.tap(button) }
  expect tab.value(size) == "8"
}

test "on a phone, a typed size and a drag of another piece are two changes, in that order" {
  set_time_limit(120s)
  tab = lay_ball_and_block(phone(390, 844))
  [ball, block] = ball_and_block.pieces else panic("there aren't two")
  larger = laid(:block, "glass", 8.0, 33.0, 12.0)
  tab.type(size, "8")
  drag_up(phone(390, 844), tab, 28.0, 2.0)
  expect saved_table(tab).pieces == [laid(:ball, "glass", 4.0, 28.0, 14.0), larger]
  tab.tap("Undo")
  expect saved_table(tab).pieces == [ball, larger]
  tab.tap("Undo")
  expect saved_table(tab).pieces == [ball, block]
}

const eyes_limit = "The eye must be from 9 to 19 cm up."
const sizes_limit = "A piece's size must be from 2 to 12 cm."

fn check_reason(screen: Screen, tab: BrowserTab, reason: Str) {
  wait(10s)
  expect refusal(tab) == reason and screen.shows(tab, css(".refusal"))
}

test "a press that leaves a refused number does its job, and the reason stays until the next one" {
  set_time_limit(120s)
  screen = each(desk(1280, 800), phone(390, 844))
  tab = screen.open()
  for button in ["Tables", "My Table", "Arrange"] { screen.press(tab, button) }
  tab.type(eye, "20")
  screen.press(tab, "Done")
  expect tab.is_visible("Launch") and saved_table(tab).eye == 31
  check_reason(screen, tab, eyes_limit)
  set_aim(tab, 80.0)
  expect refusal(tab) == ""

  for button in ["Arrange", "Add block"] { screen.press(tab, button) }
  tab.type(size, "13")
  screen.press(tab, "Add prism")
  expect saved_table(tab).pieces
    == [laid(:block, "glass", 4.0, 28.0, 12.0), laid(:prism, "glass", 4.0, 33.0, 12.0)]
  expect tab.attribute("2. Glass prism", "aria-pressed") == "true"
  check_reason(screen, tab, sizes_limit)
  screen.press(tab, "1. Glass block")
  expect refusal(tab) == ""
}

// A way of leaving a field.
type Exit = key(Text) | press(Text) | drag(across: F64, centimeters: F64) | link | reload

const exits: List<Exit> = [
  :key("enter"), :key("tab"), :press("Sound"), :press("Tables"), :press("How to play"),
  :press("Share"), :press("Done"), :press("Add prism"), :press("1. Glass ball"), :press("Remove"),
  :drag(28.0, 0.0), :drag(28.0, 2.0), :drag(33.0, 2.0), :drag(10.0, 0.0), :link, :reload,
]

fn leave(screen: Screen, tab: BrowserTab, exit: Exit) {
  match exit {
    :key(key) => tab.press(key)
    :press(button) => screen.press(tab, button)
    :drag(across, centimeters) => drag_up(screen, tab, across, centimeters)
    :link => tab.visit("/#table=syrup,20_end")
    :reload => tab.reload()
  }
}

// What leaving does to the table, quite apart from the number.
fn after_leaving(arranged: Arrangement, exit: Exit) -> Arrangement {
  match exit {
    :press("Add prism") => arranged.after(:add(:prism))
    :press("Remove") => arranged.after(:remove(1))
    :drag(across, centimeters) if centimeters > 0.0 => {
      position = if across == 28.0 { 0 } else { 1 }
      piece = arranged.pieces[position]
      arranged.after(:alter(position, piece.with_typed(:up, 12.0 + centimeters)))
    }
    else => arranged
  }
}

// Goes back to arranging the two pieces, with the block picked.
fn return_to_block(screen: Screen, tab: BrowserTab) {
  if tab.is_visible("Close") { screen.press(tab, "Close") }
  if not tab.is_visible("Done") {
    for button in ["Tables", "My Table", "Arrange"] { screen.press(tab, button) }
  }

  tab.store(:local, "my-table", json.encode(ball_and_block))
  screen.press(tab, "2. Glass block")
}

test "a number is kept for what it was typed for, however its field is left" {
  set_time_limit(240s)
  screen = each(phone(390, 844), desk(1280, 800))
  (field, typed, kept) = each(
    (size, "5", ball_and_block.after(:alter(1, laid(:block, "glass", 5.0, 33.0, 12.0)))),
    (eye, "10", ball_and_block.after(:seat(20))),
  )

  tab = lay_ball_and_block(screen)
  for exit in exits {
    tab.type(field, typed)
    leave(screen, tab, exit)
    expect (exit, saved_table(tab)) == (exit, after_leaving(kept, exit))
    return_to_block(screen, tab)
  }
}

test "a refused number's reason stays in view, however its field is left" {
  set_time_limit(240s)
  (screen, field, typed, reason) = each(
    (desk(1280, 800), size, "13", sizes_limit),
    (desk(320, 553), eye, "20", eyes_limit),
    (phone(390, 844), eye, "12.3", "Lengths go by half centimeters."),
    (phone(667, 375), "Up (cm)", "1", "A piece can't go below the table."),
  )

  tab = lay_ball_and_block(screen)

  // A reload leaves no page to give a reason on.
  for exit in exits.filter(exit => exit != :reload) {
    tab.type(field, typed)
    leave(screen, tab, exit)
    expect (exit, saved_table(tab)) == (exit, after_leaving(ball_and_block, exit))
    check_reason(screen, tab, reason)

    // What's behind a dialog is covered.
    if tab.is_visible("Close") { expect tab.is_visible(css(":popover-open .refusal")) }
    return_to_block(screen, tab)
    expect refusal(tab) == ""
  }
}

test "after Done, a reason goes with whatever is done next" {
  set_time_limit(120s)
  screen = each(desk(1280, 800), phone(390, 844))
  tab = lay_ball_and_block(screen)
  next_things: List<Exit> = [
    :key("right"), :drag(10.0, 0.0), :press("Hint"), :press("Launch"), :press("Sound"),
    :press("Share"),
  ]

  for next in next_things {
    tab.type(eye, "20")
    screen.press(tab, "Done")
    check_reason(screen, tab, eyes_limit)
    leave(screen, tab, next)
    expect refusal(tab) == ""
    return_to_block(screen, tab)
  }
}

test "when what a refused number was left for is refused too, both reasons are given" {
  set_time_limit(120s)
  screen = each(desk(1280, 800), phone(320, 553))
  tab = lay_ball_and_block(screen)
  tab.type(size, "13")
  drag_up(screen, tab, 28.0, 14.0)
  expect tab.texts(css(".refusal")) == [sizes_limit, "A piece can't go above the ceiling."]
  for _ in 0..6 { screen.press(tab, "Add ball") }
  tab.type(eye, "20")
  screen.press(tab, "Add prism")
  for reason in [eyes_limit, "A table holds at most eight pieces."] {
    expect screen.shows(tab, css(".refusal", text: reason))
  }
}

fn distance_below_picture(tab: BrowserTab, button: Str) -> F64 {
  tab.bounding_box(button).y - tab.bounding_box(stage()).y
}

// A number takes effect in the middle of a press, which would be lost if its button moved.
test "a number that's kept or refused moves no button" {
  set_time_limit(120s)
  tab = lay_ball_and_block(phone(each(320, 360, 390), 640))
  for typed in ["13", "5"] {
    _ = count(tab)
    before = distance_below_picture(tab, "Add prism")
    enter(tab, size, typed)
    expect distance_below_picture(tab, "Add prism").is_near(before, 0.5)
  }
}
