import test_tabs { css, open_tab }
import ./helpers { open_sample, open_sheet, two_offices }

with test_tabs

test "a sheet is put away only if the user agrees" {
  tab = open_sample()
  tab.click("New sheet")
  tab.click("Cancel")
  expect tab.is_visible("Walnut desk")
  tab.click("New sheet")
  tab.click("Put it away")
  tab.reload()
  expect tab.value("Paste your sheet") == ""
}

test "both screens fit a phone" {
  tab = open_tab("/")
  tab.resize(360, 740)
  expect not tab.overflows_horizontally(css("html"))
  tab.click("Try the sample")
  expect not tab.overflows_horizontally(css("html"))
}

test "random use doesn't break the page" {
  set_time_limit(120s)
  open_sample().run_random_steps(80)
}

test "every tooltip is on a control, where the keyboard can reach it" {
  tab = open_sheet(two_offices)
  expect tab.count(css("[data-tip]")) > 0
  expect tab.count(css("[data-tip]:not(button, input, label:has(input[data-tip]))")) == 0
}
