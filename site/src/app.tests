import test_tabs { css, open_tab }

with test_tabs

test "the page opens on two puppets" { expect open_tab("/").count(css(".theatre .puppet")) == 2 }
