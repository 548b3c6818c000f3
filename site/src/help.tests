import test_tabs { css, wait }
import ./helpers { open_game }

with test_tabs

test "How to play explains the bars, the lines and the switch, and opens at its start on a phone" {
  tab = open_game()
  tab.resize(320, 640)
  tab.click("How to play")
  for words in [
    "startled (striped) or fed",
    "An outline is",
    "chain of causes",
    "Show all",
    "Hide bounces",
  ] {
    expect tab.has_text(css("dialog"), words)
  }

  wait(1s)
  expect tab.bounding_box(css("dialog h2")).y > tab.bounding_box(css("dialog")).y
  expect not tab.overflows_horizontally(css("dialog"))
  tab.click("Close")
  expect tab.count(css("dialog")) == 0
}
