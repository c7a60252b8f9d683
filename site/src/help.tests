import test_tabs { css, open_tab }

test "the help's last example is the only one that tips, and keys don't reach the cart behind it"
    with test_tabs {
  tab = open_tab("/")
  tab.click("How to play")
  expect tab.count(css("figure .past")) == 1 and tab.count(css("figure:last-child .tipping")) == 2
  expect tab.has_text(css(".help"), "Go back for the rest")
  expect tab.has_text(css(".help"), "“Pull out” removes just that case")
  tab.press("g")
  tab.click("Back to the cart")
  expect tab.count(css("figure")) == 0 and not tab.is_disabled("Roll the cart")
}

test "a case can't be dragged out of the help's examples onto the cart" with test_tabs {
  tab = open_tab("/")
  tab.click("How to play")
  tab.point_at(css("figure:first-child"), 90.0, 45.0)
  tab.pointer_down()
  tab.point_at(css("figure:first-child"), 120.0, 0.0)
  expect tab.count(css("#scene .aboard")) == 3 and tab.count(css(".in-hand")) == 0
}
