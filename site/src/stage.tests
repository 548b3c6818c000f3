import test_tabs { BrowserTab }
import ./helpers { add_throw, color_at, open_game, set_dials }

with test_tabs

const label_color = "#fffaf0"

fn aim_at_hoists_bell() -> BrowserTab {
  tab = open_game()
  tab.resize(1280, 800)
  tab.click("Hoist")
  add_throw(tab, 30, 45, 19)
  add_throw(tab, 180, 24, 43)
  set_dials(tab, 200, 54, 66)
  tab
}

// The dots end at about (212, 150), and the bell is at (240, 130).
test "the aim's label is up beside the bell, and leaves the bell, the ball and the chain in view" {
  tab = aim_at_hoists_bell()
  expect color_at(tab, 187, 118) == label_color
  expect color_at(tab, 240, 125) == "#f0b53c"
  expect color_at(tab, 212, 156) != label_color
  expect color_at(tab, 200, 504) == "#ffd666" and color_at(tab, 212, 522) == "clear"

  tab.type("Angle", "0")
  expect color_at(tab, 187, 118) == "clear"
}
