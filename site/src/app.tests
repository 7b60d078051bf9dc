import test_tabs { css, open_tab }

test "the nine moves are drawn" with test_tabs { expect open_tab("/").count(css(".figure")) == 9 }
