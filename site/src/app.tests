import test_tabs { css, open_tab }

with test_tabs

test "the page draws a swatch" { expect open_tab("/").count(css(".yarn.dye-10.column-9")) > 0 }
