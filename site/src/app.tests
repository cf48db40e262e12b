import test_tabs { css, open_tab }

test "the island is painted deep blue" with test_tabs {
  tab = open_tab("/")
  island = sample_stain().marks.first_where(mark => mark.sign == :island) else panic("it has one")
  color = tab.color_at(css("canvas"), island.spot.x, island.spot.y)
  expect color.r < 50 and color.b > 90
}
