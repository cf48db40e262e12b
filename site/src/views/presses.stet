// A slow device hears of a press long after it was made, and gives it to whatever is there by then.
// So a press is dropped unless the oracle could see what it lands on.
import browser
import ../rules/point { Point }

const double_tap_ms = 500.0
const double_tap_reach = 48.0

data Tap { time: F64, place: Point }

// When the newest buttons reached the screen. It's none while they're on their way.
var shown_at: F64? = none

var last_tap: Tap? = none
var tap_that_brought_them: Tap? = none
var went_down_at: F64? = none

// Call this as a scene appears, or a button that moves the tale on or ends it.
pub action wait_until_shown() {
  restart if running

  @shown_at = none
  @tap_that_brought_them = @last_tap

  // The first frame is only about to be painted.
  for _ in 0..2 { _ = await Window.next_frame() }

  @shown_at = now()
}

pub fn drop_unseen(page: Element) {
  page.on_pointerdown(event => go_down(event), capture: true)
  page.on_click(event => click(event), capture: true)
}

fn go_down(event: browser.PointerEvent) {
  @went_down_at = event.time_stamp
  if is_unseen(event, began: event.time_stamp) { event.stop_propagation() }
}

fn click(event: browser.PointerEvent) {
  went_down = @went_down_at.take() else event.time_stamp
  is_by_key = event.detail == 0
  if is_unseen(event, began: if is_by_key { event.time_stamp } else { went_down }) {
    event.prevent_default()
    event.stop_propagation()
  } else {
    @last_tap = tap_of(event)
  }
}

fn is_unseen(event: browser.PointerEvent, began: F64) -> Bool {
  // A script's click, such as an aid for voice control may send, names its button and is never
  // late.
  if not event.is_trusted { return false }
  if began < (@shown_at else now()) { return true }

  // The second half of a double tap was aimed at the old button, even if a new one came in time.
  first = @tap_that_brought_them else return false
  second = tap_of(event) else return false
  began - first.time < double_tap_ms and second.place.distance_to(first.place) < double_tap_reach
}

fn tap_of(event: browser.PointerEvent) -> Tap? {
  if event.pointer_type != "touch" { return none }
  Tap { time: event.time_stamp, place: Point(event.client_x, event.client_y) }
}

// This is the clock that stamps events, which in a page test isn't the page's own.
fn now() -> F64 { browser.Event("now").time_stamp }
