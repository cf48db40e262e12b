import test_tabs { css, open_tab, wait }
import ./rules/stain { Spot }

with test_tabs

test "a mushroom shows no blue until it's sliced, and then the island is where it's said to be" {
  tab = open_tab("/")
  tab.set_frame_rate(4)
  tab.click("Open the door")
  scale = tab.bounding_box(css("#board")).width / 720.0
  for spot in Spot.all {
    color = tab.color_at(css("#board"), spot.x * scale, spot.y * scale)
    expect color.r > color.b
  }

  tab.click("Slice the mushroom")
  expect tab.is_visible("The blue is coming up…")
  wait(3s)
  spot = Spot.all.first_where(
    each => tab.name_of(css("#board")).contains("an island {each.whereabouts}")
  ) else panic("the first stain has an island")
  color = tab.color_at(css("#board"), spot.x * scale, spot.y * scale)
  expect color.r < 50 and color.b > 90
}

test "the first visitor is introduced, with their own portrait and trouble" {
  tab = open_tab("/")
  tab.click("Open the door")
  expect tab.texts(css(".lead")) == ["Wren the beekeeper has come to your hut alone"]
  expect tab.has_text(css(".plea"), "forty letters")
  straw_hat = tab.color_at(css(".lead canvas"), 38.0, 12.0)
  expect (straw_hat.r, straw_hat.g, straw_hat.b) == (0xe6, 0xc3, 0x62)
}
