import test_tabs { css, open_tab, wait }

with test_tabs

test "the stack is painted against the sky" {
  tab = open_tab("/")
  wait(100ms)
  box = tab.bounding_box(css("canvas"))
  sky = tab.color_at(css("canvas"), 5.0, 5.0)
  rock = tab.color_at(css("canvas"), box.width / 2.0 - 100.0, box.height * 0.35)
  expect sky.b > sky.r and rock.r > rock.b
}

test "the years go by" {
  tab = open_tab("/")
  expect tab.is_visible("Year 8")
  tab.click("Next spring")
  expect tab.is_visible("Year 9")
}
