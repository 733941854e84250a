import test_tabs { css, open_tab }
import ./steps { open_with }

with test_tabs

const screens = ["/", "/pantry", "/trip", "/book", "/book/2", "/basket", "/settings"]

test "every screen fits a small phone" {
  set_time_limit(120s)
  tab = open_tab("/")
  tab.resize(340, 700)
  for address in screens {
    tab.visit(address)
    expect not tab.overflows_horizontally(css("html"))
  }
}

test "clicking and typing at random breaks no screen" {
  set_time_limit(480s)
  tab = open_tab("/")
  for address in screens {
    tab.visit(address)
    tab.run_random_steps(40)
  }
}

test "clicking and typing at random doesn't break an empty book" {
  set_time_limit(120s)
  open_with([]).run_random_steps(60)
}

test "an unknown address leads back to the aisle" {
  tab = open_tab("/nowhere")
  tab.click("Back to the aisle")
  expect tab.is_visible("Is it a good price?")
}
