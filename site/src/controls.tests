import test_tabs { css, wait }
import ./visiting { open_page }

with test_tabs

test "the breeze's number is beside its word, at every notch" {
  set_time_limit(120s)
  tab = open_page()
  expect tab.texts(css(".breeze b, .breeze small")) == ["5", "Steady"]
  words = [
    "Still", "Faint", "Faint", "Faint", "Steady", "Steady", "Steady", "Brisk", "Brisk", "Gusty",
    "Gusty",
  ]
  for breeze, word in words {
    tab.type("Breeze", "{breeze}")
    expect tab.texts(css(".breeze b, .breeze small")) == ["{breeze}", word]
  }
}

test "the breeze's number is on every screen, and never moves the slider" {
  set_time_limit(120s)
  tab = open_page()
  for (width, height) in [(320, 568), (390, 800), (568, 320), (844, 390), (1280, 720)] {
    tab.resize(width, height)
    wait(100ms)
    slider = tab.bounding_box("Breeze")
    for breeze in [0, 5, 10] {
      tab.type("Breeze", "{breeze}")
      (number, word) = (tab.bounding_box(css(".breeze b")), tab.bounding_box(css(".breeze small")))
      expect tab.is_visible(css(".breeze b")) and tab.bounding_box("Breeze") == slider
      expect 0.0 < number.x and number.x + number.width <= word.x <= F64(width) - word.width
      expect number.y < word.y + word.height and word.y < number.y + number.height <= F64(height)
    }
  }
}
