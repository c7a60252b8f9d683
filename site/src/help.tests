import test_tabs { css, open_tab }

test "the help's last example is the only one that tips, and keys don't reach the cart behind it"
    with test_tabs {
  tab = open_tab("/")
  tab.click("How to play")
  expect tab.count(css("figure .past")) == 1 and tab.count(css("figure:last-child .tipping")) == 2
  tab.press("g")
  tab.click("Back to the cart")
  expect tab.count(css("figure")) == 0 and not tab.is_disabled("Roll the cart")
}
