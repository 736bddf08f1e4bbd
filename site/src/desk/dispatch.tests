import test_tabs { css, wait }
import ../helpers { open_game }

with test_tabs

test "the first letter says what to do, and doing it brings the next" {
  tab = open_game()
  expect tab.has_text(css("#letter"), "Send Mr Pym to The Teeth.")
  tab.click("Send to The Teeth")
  wait(8s)
  expect tab.has_text(css("#letter"), "Payment enclosed.")
}
