import test_tabs { open_tab, wait }
import ./fixtures { first_herd, hard_herd, with_a_red }
import ./page_helpers { begin_first_herd, paint, shows_begun, shows_plates }

with test_tabs

const refusal = "Your changes couldn't be saved on this device."

test "what can't be saved is kept in its tab, with a warning, and is saved once there's room" {
  tab = open_tab("/")
  tab.set_storage_full(true)
  begin_first_herd(tab)
  wait(1m)
  expect tab.is_visible(refusal)
  for button in ["Following herd", "Hard", "Easy", "Previous herd"] { tab.click(button) }
  expect shows_begun(tab)

  tab.set_storage_full(false)
  tab.click("Medium")
  wait(1s)
  expect not tab.is_visible(refusal) and shows_begun(open_tab(first_herd))
}

test "what can't be saved outlasts another tab's work on another herd, but not on the same one" {
  tab = open_tab("/")
  tab.set_storage_full(true)
  begin_first_herd(tab)
  tab.set_storage_full(false)
  paint(open_tab(hard_herd), "B")
  expect shows_begun(tab) and tab.is_enabled("Undo")

  paint(open_tab(first_herd), "..R")
  tab.click("Medium")
  tab.click("Easy")
  expect shows_plates(tab, with_a_red)
}
