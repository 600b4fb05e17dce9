import test_tabs { open_tab, role, wait }
import ../helpers { forks_down }

// A test has no audio thread, so this covers only the setting up.
test "the real speaker starts without complaint" with test_tabs {
  tab = open_tab("/")
  tab.click("Pin Blueberry")
  wait(300ms)
  expect forks_down(tab) == "A" and tab.count(role(:alert)) == 0
}
