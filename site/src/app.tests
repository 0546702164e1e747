import test_tabs { css, open_tab }
import ./steps { work_a_morning }

with test_tabs

test "every screen fits a phone and a tablet" {
  set_time_limit(120s)
  tab = open_tab("/")
  work_a_morning(tab)
  for width in [360, 1024] {
    tab.resize(width, 800)
    for shown in Screen.all {
      tab.click(shown.label)
      expect not tab.overflows_horizontally(css("html"))
    }
  }
}

test "the page survives a seller who presses anything" {
  set_time_limit(120s)
  tab = open_tab("/")
  work_a_morning(tab)
  tab.run_random_steps(100)
}
