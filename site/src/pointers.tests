// The mouse and fingers, for page tests.
import test_tabs { BrowserTab, css, wait }

pub type Pointer = mouse | finger | second_finger

// A place in the window, which stays where it is whatever moves under it.
pub data Point { x: F64, y: F64 }

// Scrolls to a button and lets the bench come to rest. `across` is 0.5 for the button's middle.
pub fn point_on(tab: BrowserTab, button: Str, across: F64 = 0.5) -> Point {
  tab.focus(button)
  wait(1s)
  box = tab.bounding_box(button)
  Point { x: box.x + box.width * across, y: box.y + box.height / 2.0 }
}

// Steps aim at the whole page, since they would first scroll anything smaller into sight.
fn on_page(tab: BrowserTab, point: Point) -> (F64, F64) {
  page = tab.bounding_box(css("html"))
  (point.x - page.x, point.y - page.y)
}

fn finger_number(pointer: Pointer) -> Int {
  if pointer == :second_finger { 2 } else { 1 }
}

pub fn put_down(tab: BrowserTab, pointer: Pointer, point: Point) {
  (x, y) = on_page(tab, point)
  if pointer == :mouse {
    tab.point_at(css("html"), x, y)
    tab.pointer_down()
  } else {
    tab.finger_down(css("html"), x, y, finger: finger_number(pointer))
  }
}

pub fn move_to(tab: BrowserTab, pointer: Pointer, point: Point) {
  (x, y) = on_page(tab, point)
  if pointer == :mouse {
    tab.point_at(css("html"), x, y)
  } else {
    tab.finger_move(css("html"), x, y, finger: finger_number(pointer))
  }
}

pub fn lift(tab: BrowserTab, pointer: Pointer) {
  if pointer == :mouse { tab.pointer_up() } else { tab.finger_up(finger: finger_number(pointer)) }
}

pub fn press(tab: BrowserTab, pointer: Pointer, point: Point) {
  put_down(tab, pointer, point)
  lift(tab, pointer)
}
