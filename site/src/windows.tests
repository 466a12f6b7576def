// Which of app.css's layouts a window gets.
import test_tabs { BoundingBox, css }
import ./helpers/screens { Screen, desk, phone }

with test_tabs

type Side = beside | below

fn side_of(part: BoundingBox, other: BoundingBox) -> Side {
  if part.y >= other.y + other.height { return :below }
  expect part.x >= other.x + other.width
  :beside
}

// The sides are those of the picture that the controls and the loupe are on.
fn check_layout(screen: Screen, picture_width: F64, controls_side: Side, loupe_side: Side) {
  tab = screen.open()
  [picture, controls, loupe] = [".stage", ".controls", ".loupe"].map(
    part => tab.bounding_box(css(part))
  ) else panic("there aren't three")
  expect picture.width.is_near(picture_width, 1.0)
  expect side_of(controls, picture) == controls_side
  expect side_of(loupe, picture) == loupe_side and side_of(loupe, controls) == loupe_side
}

test "with a mouse, the picture's width and what's beside it go by the window" {
  set_time_limit(120s)
  (screen, picture_width, controls_side, loupe_side) = each(
    (desk(1920, 1080), 1382.0, Side.below, Side.beside),
    (desk(1280, 800), 878.0, Side.below, Side.beside),
    (desk(1024, 768), 622.0, Side.below, Side.beside),
    (desk(900, 700), 782.0, Side.below, Side.below),
    (desk(1200, 500), 494.0, Side.beside, Side.beside),
  )

  check_layout(screen, picture_width, controls_side, loupe_side)
}

test "with a touch screen, the picture's width and what's beside it go by the window" {
  set_time_limit(120s)
  (screen, picture_width, controls_side) = each(
    (phone(320, 553), 302.0, Side.below),
    (phone(390, 844), 372.0, Side.below),
    (phone(768, 1024), 750.0, Side.below),
    (phone(667, 375), 345.0, Side.beside),
    (phone(844, 390), 460.0, Side.beside),
  )

  check_layout(screen, picture_width, controls_side, :below)
}

test "the controls take two rows just on a phone, or beside the picture" {
  set_time_limit(120s)
  (screen, is_tight) = each(
    (desk(640, 800), true),
    (desk(641, 800), false),
    (desk(1280, 552), true),
    (desk(1280, 553), false),
  )

  tab = screen.open()
  side = side_of(tab.bounding_box("Hint"), tab.bounding_box(css(".instruments")))
  expect side == if is_tight { Side.below } else { Side.beside }
}
