import test_tabs { css, open_tab }

test "a case's mark is drawn where its weight sits" with test_tabs {
  tab = open_tab("/")

  // The trunk is 90 by 50, and its weight is 28 across and 17 up.
  mark = tab.attribute(css("[aria-label='Steamer trunk'] .weight-mark"), "transform") else ""
  expect mark.starts_with("translate(-17 8)")
}
