import test_tabs { BrowserTab, css, open_blank_tab, role, wait }

pub const picture = css("#courtyard")

// Few frames a second keep the tests quick.
pub fn open_game() -> BrowserTab {
  tab = open_blank_tab()
  tab.set_frame_rate(5)
  tab.visit("/")
  tab
}

// The color that's painted over the backdrop at a point, which is in the courtyard's units.
pub fn color_at(tab: BrowserTab, x: F64, y: F64) -> Text {
  wait(200ms)
  scale = tab.bounding_box(picture).width / 960
  color = tab.color_at(picture, x * scale, y * scale)
  if color.a == 0 { "clear" } else { "#{color.r.hex(2)}{color.g.hex(2)}{color.b.hex(2)}" }
}

pub fn set_dials(tab: BrowserTab, tick: Int, angle: Int, strength: Int) {
  tab.type("Moment", "{tick}")
  tab.type("Angle", "{angle}")
  tab.type("Strength", "{strength}")
}

pub fn add_throw(tab: BrowserTab, tick: Int, angle: Int, strength: Int) {
  set_dials(tab, tick, angle, strength)
  tab.click("Add throw")
}

pub fn dials(tab: BrowserTab) -> List<Text> { tab.texts(css(".reading")) }
pub fn throws(tab: BrowserTab) -> List<Text> { tab.texts(css(".throw")) }
pub fn counter(tab: BrowserTab) -> Text { tab.texts(role(:timer))[0] }
