// Opens the page in a window of some size, and says what's in view there.
import test_tabs { BoundingBox, BrowserTab, open_blank_tab }

// The page's window, and whether it has a touch screen.
pub data Screen { width: Int, height: Int, is_touched: Bool }

pub fn phone(width: Int, height: Int) -> Screen { Screen { width, height, is_touched: true } }
pub fn desk(width: Int, height: Int) -> Screen { Screen { width, height, is_touched: false } }

pub fn Screen.open(self, address: Str = "/") -> BrowserTab {
  tab = open_blank_tab()
  if @is_touched { tab.add_touch_screen() }
  tab.resize(@width, @height)
  tab.set_frame_rate(10)
  tab.visit(address)
  tab
}

pub fn Screen.press(self, tab: BrowserTab, target: Str) {
  if @is_touched { tab.tap(target) } else { tab.click(target) }
}

// A page scrolls by whole pixels, so a box may be over an edge by half of one.
const usual_slack = 0.5

// Whether all of it is in the window, as that's scrolled now.
pub fn Screen.shows(self, tab: BrowserTab, target: Str, slack: F64 = usual_slack) -> Bool {
  window = BoundingBox { x: 0.0, y: 0.0, width: F64(@width), height: F64(@height) }
  tab.is_visible(target) and is_inside(tab.bounding_box(target), window, slack: slack)
}

pub fn is_inside(inner: BoundingBox, outer: BoundingBox, slack: F64 = usual_slack) -> Bool {
  inner.x >= outer.x - slack
    and inner.y >= outer.y - slack
    and inner.x + inner.width <= outer.x + outer.width + slack
    and inner.y + inner.height <= outer.y + outer.height + slack
}
