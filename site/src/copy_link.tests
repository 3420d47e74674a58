import test_tabs { BrowserTab, css, open_tab, wait }
import ./fixtures {
  first_herd, hard_link, hard_link_plates, link_with_a_red, solved_link, with_a_red,
}
import ./page_helpers { cross_out, drawn_notes, guide, paint, shows_plates }

const site = "https://page.test"
const givens_link = "/?level=easy&herd=1&colors=bbxxxgx-xxxrrxrx-xxxbxxx-xxbxxrxx-xgxxbxx"

fn copy_link(tab: BrowserTab) -> Text {
  tab.set_clipboard("")
  tab.click("Copy link")
  tab.copied() else panic("the clipboard was set")
}

test "Copy link copies the whole address with the plates, and changes nothing" with test_tabs {
  tab = open_tab("/")
  expect not tab.is_visible("Link copied")
  expect copy_link(tab) == site + givens_link
  expect tab.is_visible("Link copied") and tab.count(css("dialog")) == 0

  paint(tab, "..R")
  tab.click("Notes")
  cross_out(tab, 3, [:blue])
  tab.click("Hint")
  hint = guide(tab)
  expect copy_link(tab) == site + link_with_a_red
  expect guide(tab) == hint and tab.count(css(".hint")) == 1 and drawn_notes(tab, 3) == [:blue]
  expect tab.address() == first_herd

  tab.click("Undo")
  expect drawn_notes(tab, 3).is_empty()
  expect shows_plates(tab, with_a_red)
}

test "a link's colors outlast a visit to another herd, until they're started over" with test_tabs {
  tab = open_tab(hard_link)
  tab.click("Following herd")
  expect copy_link(tab).starts_with("{site}/?level=hard&herd=7&colors=")
  tab.click("Previous herd")
  expect shows_plates(tab, hard_link_plates)
  expect copy_link(tab) == site + hard_link

  tab.click("Start over")
  expect tab.count(css(".plate .given")) == 8
  expect tab.count(css(".plate .shape[data-color='blank']")) == 33 - 8
}

test "a solved herd, or one with wrong plates, is copied as it is" with test_tabs {
  link = each(solved_link, "/?level=easy&herd=1&colors=bbbbxgx-xxxrrxrx-xxxbxxx-xxbxxrxx-xgxxbxx")
  expect copy_link(open_tab(link)) == site + link
}

test "the link keeps the page's path, and nothing that would hide its colors" with test_tabs {
  tab = open_tab("/index.html?from=chat")

  // This only adds a fragment, so the page isn't loaded again.
  tab.visit("/index.html?level=easy&herd=1#top")
  expect copy_link(tab) == "{site}/index.html{givens_link[1..]}"
}

type RefusingCopier {}

RefusingCopier is Copier {
  fn put(self, _text: Str) -> Copier.put { :refused }
}

test "if the browser refuses, the link is shown to copy by hand"
    with test_tabs, Copier = RefusingCopier {} {
  tab = open_tab("/")
  tab.resize(390, 800)
  tab.click("Hint")
  tab.click("Copy link")
  expect tab.value("The link") == site + givens_link and tab.is_focused("The link")
  expect not tab.is_visible("Link copied") and not tab.overflows_horizontally("The link")

  // Escape closes the dialog, and doesn't go on to put the hint away.
  if each(true, false) { tab.press("escape") } else { tab.click("Back to the herd") }
  expect tab.count(css("dialog")) == 0 and tab.is_visible("Color it in")
}

test "at 1366 by 768, a long hint, the checklist and Copy link are in view, and its notice covers none"
    with test_tabs {
  tab = open_tab(hard_link)
  tab.resize(1366, 768)
  tab.click("Hint")
  expect tab.is_visible("Gold-gold-gold has only one home")
  tab.click("Copy link")
  wait(1s)

  notice = tab.bounding_box(css(".toast"))
  boxes = tab.bounding_boxes(css(".copy, .menu, .toolbar, .guide li, .entry, .panel"))
  expect boxes.size == 3 + 5 + 27 + 2
  expect boxes.all(box => 0.0 <= box.y and box.y + box.height <= 768.0)
  expect boxes.all(box => 0.0 <= box.x and box.x + box.width <= 1366.0)
  expect not boxes.any(box => box.overlaps(notice))
}

test "in a narrow window, Copy link fits above the herd, clear of the title and the menu"
    with test_tabs {
  width = each(340, 390, 740, 1000)
  tab = open_tab("/?level=hard&herd=9999")
  tab.resize(width, 800)
  button = tab.bounding_box("Copy link")
  others = tab.bounding_boxes(css("h1, .menu"))
  expect 0.0 <= button.x and button.x + button.width <= F64(width)
  expect others.size == 2 and not others.any(box => box.overlaps(button))
  expect (others + [button]).all(box => box.y + box.height <= tab.bounding_box(css("main")).y)
  expect not tab.overflows_horizontally(css("html"))
}
