// Why a field has lost the focus.
import browser

// The browser sends a field the same blur for another tab or window as for a move within the page.
// Only after a move is nothing on the page active.
pub fn is_looking_away() -> Bool {
  not document.has_focus() or document.active_element?.tag_name != "BODY"
}
