import test_tabs { BrowserTab, css, wait }
import ./visiting { is_inside, open_page, shown, window_box }

with test_tabs

test "the count accounts for every piece after a rub, even in the middle of a toss" {
  set_time_limit(120s)
  tab = open_page()
  tab.click("Rub")
  wait(3500ms)
  coated = shown(tab, :coated)
  (kernels, husks) = (400 - coated, 210 - coated)
  tab.click("Toss")
  wait(1100ms)
  tab.click("Count")
  expect tab.has_text(css("#rubbed"), "rubbed off {40 - coated} coats")
  expect tab.texts(css("tbody tr")) == [
    "Kernels 0 {kernels} 0 480 0 {kernels + 480} 840",
    "Coated kernels 0 {coated} 0 120 0 {coated + 120} 160",
    "Husks 0 {husks} 0 300 0 {husks + 300} 470",
    "Grit 0 60 0 170 0 230 230",
    "Stones 0 5 0 10 0 15 15",
  ]
}

test "the count has what has left the tray on the ground, and then in the scoop" {
  set_time_limit(120s)
  tab = open_page()
  tab.click("Jiggle")
  wait(1s)
  tab.click("Toss")
  wait(8s)
  (grit, husks) = (60 - shown(tab, :grit), 170 - shown(tab, :husk))
  tab.click("Count")
  expect tab.texts(css("tbody tr"))[2] == "Husks {170 - husks} 0 {husks} 300 0 470 470"

  // The grit is the thickest patch, so the scoop takes that. It's still counted there.
  tab.click("Close")
  tab.click("Scoop")
  wait(700ms)
  tab.click("Count")
  row = tab.texts(css("tbody tr"))[3]
  expect row.ends_with(" 230 230") and not row.starts_with("Grit {60 - grit} 0 ")
}

test "at every frame of a toss, a jiggle and a pour, the purity is that of the count's tray column" {
  set_time_limit(240s)
  tab = open_page()
  var purities = Set<Text>()
  for (chore, frames) in [("Toss"[..], 25), ("Jiggle", 31), ("Scoop", 28)] {
    tab.click(chore)
    tab.click("Count")
    for _ in 0..frames {
      wait(100ms)
      counts = tab.texts(css("tbody tr > :nth-child(2)")).filter_map(cell => cell.to_int())
      expect tab.texts(css("#counts b")) == counts.map(count => "{count}")
      (kernels, total) = (counts[0], counts.sum())
      purity = if total == 0 {
        "Empty"
      } else {
        "{kernels * 100 / total}.{kernels * 1000 / total % 10}% pure"
      }

      expect tab.texts(css("#purity")) == [purity]
      _ = purities.add(purity)
    }

    tab.click("Close")
  }

  expect purities.has("Empty") and purities.size > 15
}

// Count has 5 rows of 7 figures, each with its kind beside it and its place above it.
pub fn expect_count_to_fit(tab: BrowserTab, width: Int, height: Int) {
  tab.resize(width, height)
  wait(200ms)
  tab.click("Count")
  wait(300ms)
  expect tab.texts(css("thead th"))
    == ["Piece", "Tray", "Air or scoop", "Ground", "Baskets", "Sack", "In all", "At the start"]
  (headings, cells) = (tab.bounding_boxes(css("thead th")), tab.bounding_boxes(css("tbody tr > *")))
  expect cells.size == 40
  for index, cell in cells {
    expect cell.x == headings[index % 8].x and cell.y == cells[index / 8 * 8].y
  }

  dialog = tab.bounding_box(css("dialog"))
  expect is_inside(dialog, window_box(width, height))
  for box in headings + cells + [tab.bounding_box("Close")] { expect is_inside(box, dialog) }
  expect not tab.overflows_horizontally(css(".ledger > *"))
  tab.click("Close")
}

test "on an upright phone, all of Count and its Close are on the screen together" {
  set_time_limit(120s)
  tab = open_page()
  for (width, height) in [(320, 568), (360, 740), (390, 800), (430, 900), (641, 900)] {
    expect_count_to_fit(tab, width, height)
  }
}
