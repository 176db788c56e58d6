import test_tabs { css }
import ../playing { clock, nearly_home, open_game, play }

with test_tabs

test "the saga sets each deed beside its homecoming" {
  tab = open_game(after: nearly_home)
  play(tab, "1")
  expect tab.texts(css(".book h2")) == ["Argenta the Shade of Her People"]
  expect tab.is_visible("Home with 16 crumbs and 3 s to spare. She kept her word 5 of 5 times.")
  expect tab.texts(css(".there .rubric"))
    == ["Promise", "Leave for later", "Promise", "Borrow", "Promise", "Borrow"]
  expect tab.texts(css(".back .rubric")) == [
    "Help · word kept",
    "Passed by",
    "Help · word kept",
    "Help · word kept",
    "Help · word kept",
    "Trouble · word kept",
  ]
  expect tab.texts(css(".gutter b"))
    == ["597 s", "477 s", "never", "323 s", "225 s", "151 s", "77 s"]
  expect tab.texts(css(".there .verse span:last-child"))[4]
    == "“All threads,” she says, “lead back at last to me.”"
  expect tab.texts(css(".back .verse span:last-child"))[4]
    == "presents her with a nicely wrapped-up gnat."
}

test "the verses face each other on a wide screen and on a phone" {
  tab = open_game(after: "{nearly_home}1")
  tab.resize(each(1280, 360), 800)
  backs = tab.bounding_boxes(css(".back"))
  expect backs.size == 7 and not tab.overflows_horizontally(css("html"))
  for i, there in tab.bounding_boxes(css(".there")) {
    expect there.x + there.width <= backs[i].x and (there.y - backs[i].y).abs() < 30.0
  }
}

test "a card warns that noon will catch her, and the saga is then an elegy" {
  // She takes the long road from the dune at 436 s, and is at the pit at 505 s. Snatching the
  // barley takes 46 s and makes her load 17 crumbs, so the next road takes 80 s.
  tab = open_game(after: "131313111212131111111111")
  expect tab.is_visible("Noon will catch her")
  play(tab, "1")
  expect clock(tab) == "0 s" and tab.texts(css(".book h2")) == ["Argenta the Sun-Taken"]
  expect tab.is_visible("Noon caught her near the Antlion's Pit, under a load of 17 crumbs.")
  expect tab.texts(css(".back .rubric"))[0] == "Never reached · word broken"
  expect tab.is_visible("The sun stands still. The last thin shadow goes.")
}

test "another ant starts afresh, and a reload doesn't bring the old one back" {
  tab = open_game(after: "{nearly_home}1")
  tab.click("Send out another ant")
  expect clock(tab) == "600 s" and tab.count(css(".gauges li")) == 0
  tab.reload()
  expect tab.texts(css("h2")) == ["The Nest"]
}

test "a reply that noon cuts short isn't sung, and doesn't keep her word" {
  // At 587 s she begins to settle with the thistle, which would take 44 s.
  tab = open_game(after: "131312111113131111331221212222221")
  scene = tab.texts(css(".story .verse span"))
  play(tab, "2")
  expect scene.size == 2 and tab.texts(css(".spread:nth-of-type(2) .back .verse span")) == scene
  expect tab.texts(css(".back .rubric"))[0] == "Trouble · word broken"
}
