import test_tabs { css, open_tab }

with test_tabs

test "the page fits a phone, a tablet and a laptop, and the field covers its drawing" {
  tab = open_tab("/")
  for width in [320, 390, 800, 1280] {
    tab.resize(width, 800)
    expect not tab.overflows_horizontally(css("html, main, aside"))
    expect tab.bounding_box(css("textarea")) == tab.bounding_box(css(".field"))
  }
}

test "clicking and typing at random breaks nothing" {
  set_time_limit(120s)
  open_tab("/").run_random_steps(60)
}
