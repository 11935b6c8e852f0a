// Scrolls back to the lump, since on a phone the buttons that change all of it are far below it.
import browser

// Where the counts and the clay don't fit together, the clay comes first.
pub fn show_counts_and_clay() {
  if is_in_window("#tally dl") and is_in_window("#stage") { return }
  Window.scroll_into_view("tally")
  Window.scroll_into_view("stage")
}

fn is_in_window(selector: Str) -> Bool {
  element = document.query_selector(selector) else panic("the page always has {selector}")
  box = element.get_bounding_client_rect()
  box.top >= 0.0 and box.bottom <= F64(window.inner_height)
}
