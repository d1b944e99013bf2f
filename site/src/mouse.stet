// What only the browser's own event says of a pointer: which buttons are down, and what it's over.
import browser

// This has a bit for each button, and the lowest is the main one.
fn buttons_of(event: PointerEvent) -> Int {
  browser.event_of(event.handle)?.as<MouseEvent>()?.buttons else 0
}

pub fn is_main_down(event: PointerEvent) -> Bool { buttons_of(event) % 2 == 1 }

pub fn is_other_down(event: PointerEvent) -> Bool { buttons_of(event) > 1 }

// While a pointer is captured, this event's element hears of it wherever it goes.
pub fn set_capture(event: PointerEvent, is_captured: Bool) {
  target = browser.event_of(event.handle)?.target?.as<Element>() else return
  if target.has_pointer_capture(event.id) == is_captured { return }
  if is_captured {
    target.set_pointer_capture(event.id)
  } else {
    target.release_pointer_capture(event.id)
  }
}
