import test_tabs { BrowserTab, css, open_tab }
import ./fixtures { first_herd, hard_herd, hard_link }

with test_tabs

// Whether every button is wholly in the window and its tray, and clear of the cards and of the
// others.
fn toolbar_fits(tab: BrowserTab, width: Int) -> Bool {
  tab.resize(width, 768)
  (buttons, cards) = (tab.bounding_boxes(css(".toolbar button")), tab.bounding_box(css("aside")))
  buttons.size == 10
    and not tab.overflows_horizontally(css(".tray"))
    and buttons.all(box => 0.0 <= box.y and box.y + box.height <= 768.0)
    and buttons.all(box => 0.0 <= box.x and box.x + box.width <= cards.x)
    and buttons.all(box => buttons.count(other => other.overlaps(box)) == 1)
}

test "at 768 high, Hint and the rest of the toolbar are in view" {
  tab = open_tab(each(first_herd, "/?level=medium&herd=12", hard_herd))
  for width in [992, 1000, 1016, 1024, 1366] { expect toolbar_fits(tab, width) }
}

test "the toolbar is in view at widths from 992 to 3840, even beside a long hint" {
  set_time_limit(120s)
  tab = open_tab(hard_link)
  tab.click("Hint")
  for width in 992..1400 by 8 { expect toolbar_fits(tab, width) }
  for width in 1400..=3840 by 122 { expect toolbar_fits(tab, width) }
}
