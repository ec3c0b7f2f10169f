// Why a field has lost the focus.
import browser

// The browser sends a field the same blur for another tab or window as for a move within the page.
// Only after a move is nothing on the page active.
pub fn is_looking_away() -> Bool {
  not document.has_focus() or document.active_element?.tag_name != "BODY"
}

// A press takes the focus as it begins, and clicks as it ends. Whatever moves or comes up between
// the two can make it miss. A tap sends a mouse's events too, once the finger has lifted.
pub action follow_press() {
  restart if running

  await Window.wait_for(["mouseup", "pointerup", "pointercancel", "contextmenu"])

  // If there's a click, it comes at once.
  await race(() => await Window.wait_for(["click"]), () => await sleep(0s))
}

pub fn wait_out_press() { await until not follow_press.running }
