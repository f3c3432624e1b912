import test_tabs { css, open_tab }

with test_tabs

test "a first visit is dealt seven tiles" { expect open_tab("/").count(css(".tile")) == 7 }
