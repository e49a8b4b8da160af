// Keeps a double click from making two choices.
//
// A choice changes the page at once, so the second click may land on a button that you haven't
// seen. Stet drops it only within half a second, and only if another button has taken the first
// one's place, so the buttons that make or follow a move ask here too. Held keys are in keys.stet.

const double_click_ms = 300.0

// Whether the browser counts this as a further click in the same spot. Most buttons refuse them
// all, since one that goes away when it's pressed is never meant to be clicked twice.
pub fn is_repeat(event: PointerEvent) -> Bool { event.click_count > 1 }

// The buttons beside the window stay put, and are meant to be pressed over and over. A browser may
// count a brisk run of such presses as repeats, so those buttons refuse only a quick one.
pub fn is_quick_repeat(event: PointerEvent, last_press_ms: F64) -> Bool {
  is_repeat(event) and event.time_stamp - last_press_ms < double_click_ms
}
