import test_tabs { BrowserTab, css, wait }
import ../known_trails { caught_by_noon, nearly_home }
import ../playing { click_cards, clock, open_game, pixel, press_keys }
import ../rules/journey { Offer }
import ../rules/thread
import ../trail
import ../wandering

with test_tabs

test "the saga sets each deed beside its homecoming" {
  tab = open_game(trail: nearly_home)
  click_cards(tab, "1")
  expect tab.texts(css(".book h2")) == ["Argenta the Shade of Her People"]
  expect tab.is_visible("Home with 16 crumbs and 3 s to spare. She kept her word 5 of 5 times.")
  expect tab.texts(css(".there .rubric"))
    == ["Promise", "Leave for later", "Promise", "Borrow", "Promise", "Borrow"]
  expect tab.texts(css(".back .rubric")) == [
    "Help · word kept",
    "Passed by",
    "Help · word kept",
    "Help · word kept",
    "Help · word kept",
    "Trouble · word kept",
  ]
  expect tab.texts(css(".gutter b"))
    == ["597 s", "477 s", "never", "323 s", "225 s", "151 s", "77 s"]
  expect tab.texts(css(".there .verse span:last-child"))[4]
    == "“All threads,” she says, “lead back at last to me.”"
  expect tab.texts(css(".back .verse span:last-child"))[4]
    == "presents her with a nicely wrapped-up gnat."
}

test "the summary counts a broken word, or says that she gave none" {
  (saved, name, word) = each(
    ("1313131112121311111111221", "the Magnificent Thief", "She kept her word 4 of 5 times."),
    ("11111113111312121121111", "the Unbeholden", "She owed nothing to anyone."),
  )
  tab = open_game(trail: saved)
  expect tab.texts(css(".book h2")) == ["Argenta {name}"] and tab.has_text(css(".summary"), word)
}

test "the verses face each other on a wide screen and on a phone" {
  tab = open_game(trail: "{nearly_home}1")
  tab.resize(each(1280, 360), 800)
  backs = tab.bounding_boxes(css(".back"))
  expect backs.size == 7 and not tab.overflows_horizontally(css("html"))
  for i, there in tab.bounding_boxes(css(".there")) {
    expect there.x + there.width <= backs[i].x and (there.y - backs[i].y).abs() < 30.0
  }
}

test "a card warns that noon will catch her, and the saga is then an elegy" {
  // She takes the long road from the dune at 436 s, and is at the pit at 505 s. Snatching the
  // barley takes 46 s and makes her load 17 crumbs, so the next road takes 80 s.
  tab = open_game(trail: "131313111212131111111111")
  expect tab.is_visible("Noon will catch her")
  click_cards(tab, "1")
  expect clock(tab) == "0 s" and tab.texts(css(".book h2")) == ["Argenta the Sun-Taken"]
  expect tab.is_visible(
    "Noon caught her between the Antlion's Pit and the Thistle, under a load of 17 crumbs."
  )
  expect tab.texts(css(".back .rubric"))[0] == "Never reached · word broken"
  expect tab.is_visible("The sun stands still. The last thin shadow goes.")
}

test "a reply that noon cuts short isn't sung, and doesn't keep her word" {
  // At 587 s she begins to settle with the thistle, which would take 44 s.
  tab = open_game(trail: "131312111113131111331221212222221")
  scene = tab.texts(css(".story .verse span"))
  expect tab.texts(css(".cost"))[2] == "44 s"
  click_cards(tab, "3")
  expect scene.size == 2 and tab.texts(css(".spread:nth-of-type(2) .back .verse span")) == scene
  expect tab.texts(css(".back .rubric"))[0] == "Trouble · word broken"
}

// The color at a point of a plate, which is 660 units wide and has its origin 312 below the top.
fn color_in(tab: BrowserTab, plate: Str, x: F64, y: F64) -> Text {
  canvas = "{plate} canvas"
  scale = tab.bounding_box(css(canvas)).width / 660.0
  pixel(tab, canvas, (330.0 + x) * scale, (312.0 + y) * scale)
}

// A plate tells the time by how far the sun has climbed.
fn has_sun_of(tab: BrowserTab, plate: Str, seconds: Int) -> Bool {
  angle = F64(600 - seconds) / 480.0
  color_in(tab, plate, -264.0 * angle.sin(), -105.0 - 181.0 * angle.cos()) == "#fffdf0"
}

test "each of the saga's pictures is of its own place, under the sun of its own moment" {
  set_time_limit(120s)
  tab = open_game(trail: "{nearly_home}1")
  tab.resize(1100, 900)
  wait(2s)

  // Each row has a stop, when she left it and met it again, and a point of its landmark.
  for (stop, left, met, x, y, color) in [
    (0, 0, 597, -62.0, -2.0, "#3a2228"),
    (1, 26, 503, -96.0, -210.0, "#9a5aa8"),
    (3, 87, 410, -40.0, 0.0, "#e9a95e"),
    (4, 122, 347, 140.0, -140.0, "#fbf3e0"),
    (5, 148, 299, -90.0, -30.0, "#b9705a"),
    (6, 176, 253, 0.0, -70.0, "#3f8fd8"),
  ] {
    for (side, seconds, other) in [("there", left, met), ("back", met, left)] {
      plate = ".spread:nth-of-type({stop + 1}) .{side}"
      expect color_in(tab, plate, x, y) == color
      expect has_sun_of(tab, plate, seconds) and not has_sun_of(tab, plate, other)
    }
  }

  // She passed the pit by, so on the way back its pebble is bleached.
  expect color_in(tab, ".spread:nth-of-type(3) .there", -120.0, -52.0) == "#9a8c98"
  expect color_in(tab, ".spread:nth-of-type(3) .back", -120.0, -52.0) == "#c4bbbd"
  expect color_in(tab, ".turning", -28.0, -60.0) == "#9aa548" and has_sun_of(tab, ".turning", 217)
}

test "an ant who's caught a second from the gate isn't said to be at the thistle" {
  tab = open_game(trail: "131313111113132121231222221122221")
  expect tab.texts(css(".summary"))
    == ["Noon caught her between the Thistle and the Nest, under a load of 1 crumb."]
  expect tab.name_of(css(".picture")) == "A silver ant between the Thistle and the Nest"
}

// A slow model of where noon caught her, which runs her last card a second at a time from the turn
// before it. It shares nothing with rules/last_road.stet, which the page goes by.
fn stop_at_noon(turn: Journey, card: Offer) -> F64 {
  stops = match card.choice {
    :run => 1
    :cut(way) => way.from - way.to
    else => 0
  }

  var at = F64(turn.stop)
  for _ in turn.now..600 { at -= F64(stops) / F64(card.seconds) }
  at
}

test "the places that an elegy names are those between which her thread ends" {
  set_time_limit(120s)
  var counts = Set<Int>()
  is_first_morning = each(true, false)
  for seed in 0..400 {
    moments =
      wandering.moments(u64(seed), morning: if is_first_morning { 1 } else { seed % 330 + 1 })
    trip = wandering.end_of(moments)
    if trip.phase != :caught { continue }
    end = thread.knots(trip).last()?.stop else panic("a thread has an end")
    by_model = stop_at_noon(moments[moments.size - 2], trip.steps[trip.steps.size - 1].offer)
    expect (end - by_model).abs() < 0.000001
    named = List
      .filled_by(8, stop => stop)
      .filter(stop => summary(trip).contains(sahara.the(trip.desert, stop)))
    match named {
      [place] => expect end == F64(place)
      [nearer, further] => expect F64(nearer) < end < F64(further) and further == trip.stop
      else => panic("an elegy names one place or two")
    }

    counts.add(named.size)
  }

  expect counts.size == 2
}

test "a bridge that she never reached lies across the gully, as its verse says" {
  tab = open_game(trail: caught_by_noon)
  tab.resize(1100, 900)
  wait(2s)

  // Each row has a stop, its verse, and a point of what that tells of, in its bleached color.
  for (stop, verse, x, y, color) in [
    (1, "A bridge lies ready", 114.0, 14.0, "#c49ec6"),        // The flower, on the far bank.
    (2, "He heaves the stone away", 130.0, -62.0, "#c4bbbd"),  // The stone, beside the pit.
    (5, "He bursts his door", -20.0, -180.0, "#b4ca93"),       // The lizard, on top of the cairn.
  ] {
    back = ".spread:nth-of-type({stop + 1}) .back"
    expect tab.has_text(css("{back} .verse"), verse) and color_in(tab, back, x, y) == color
  }
}

test "a lizard that she promised and passed by has his eye swollen shut" {
  tab = open_game(trail: "1111111212111111211111111")
  tab.resize(1100, 900)
  wait(2s)
  cairn = ".spread:nth-of-type(6)"
  expect tab.has_text(css("{cairn} .back .verse"), "with one eye swollen tight")
  expect color_in(tab, "{cairn} .there", -2.5, -37.0) == "#ffcf3a"
  expect color_in(tab, "{cairn} .back", -2.5, -37.0) == "#dfab99"
}

test "the beetle is beside the verse in which she lends the dew" {
  tab = open_game(address: "/?saga=14-121212111311121112111111121")
  tab.resize(1100, 900)
  wait(2s)
  dune = ".spread:nth-of-type(4) .there"
  expect tab.has_text(css("{dune} .verse"), "The beetle lets it slide.")
  expect color_in(tab, dune, 3.0, -137.0) == "#35324e"
}

// Who or what each deed's verse tells of, as a point of the picture and its color.
table subject(verse: Str) -> (F64, F64, Str) {
  "She saws the stem. It groans. It starts to lean." => (114.0, 16.0, "#9a5aa8")
  "“Lend me your last white child to shade my head.”" => (-96.0, -210.0, "#9a5aa8")
  "A lost young sister shows a hidden stair."  => (122.0, -13.0, "#dfe6f0")
  "She sets her shoulder to a stone, and shoves." => (0.0, -12.0, "#9a8c98")
  "“I'm thin,” she says, “but I'll be back with more.”" => (0.0, -4.0, "#a8764a")
  "She finds a barley grain, as hard as flint," => (139.0, -28.0, "#d9a441")
  "She finds the grain on which the rest depend," => (103.0, -52.0, "#35324e")
  "One drop is left. The beetle lets it slide." => (3.0, -137.0, "#35324e")
  "“I'll bring you news of where the fog is from.”" => (3.0, -137.0, "#35324e")
  "The spider knots a sling, and bites it free." => (40.0, -146.0, "#e88a3c")
  "“I'll tie your web down when I'm passing back.”" => (40.0, -146.0, "#e88a3c")
  "She stows a shred of date behind a tooth,"  => (96.0, -34.0, "#8a3f2a")
  "She picks the keystone grain. The boulder drops," => (4.0, -30.0, "#9a8c98")
  "“That tick,” she says. “I'll pull it, by and by.”" => (30.0, -25.0, "#7fa650")
  "She hauls a moth up to the very sill,"      => (168.0, -6.0, "#9a8068")
  "She digs beneath a pane as tall as day."    => (-60.0, 14.0, "#a5d6f8")
  "A cricket in the neck lends her his knife." => (182.0, -114.0, "#8a5a34")
  "She rolls a grub to where the bright spot lies," => (142.0, -2.0, "#fdf4e0")
  else                                         => panic("this verse hasn't been looked at")
}

test "each deed's outward picture has whoever or whatever its verse tells of" {
  set_time_limit(120s)

  // She does the same one of each place's three deeds, and then takes the first choice to the end.
  var trip = trail.follow("1{each(1..=3)}".repeat(6)) else panic("not a trail")
  while trip.offers().first() is some(offer) { trip.choose(offer) }
  tab = open_game(address: "/?saga={trail.of(trip)}")
  tab.resize(1100, 900)
  wait(2s)
  for stop in 1..=6 {
    there = ".spread:nth-of-type({stop + 1}) .there"
    verse = tab.texts(css("{there} .verse span"))[2]
    (x, y, color) = subject(verse)
    expect (verse, color_in(tab, there, x, y)) == (verse, color)
  }
}

// Where her thread ends on the chart: the second, and the stop, whose rows are 42 units apart.
fn end_of_thread(tab: BrowserTab) -> (F64, F64) {
  [x, y] = ["cx", "cy"].filter_map(name => tab.attribute(css(".actual circle"), name)?.to_float())
    else panic("the thread has no end")
  (x, y / 42.0)
}

test "an ant who's caught on a shortcut is between its two ends" {
  set_time_limit(120s)
  tab = open_game()
  press_keys(tab, "11111 11212 12131 21212 11")
  expect clock(tab) == "51 s" and tab.texts(css(".cost")) == ["59 s", "57 s", "1 s"]
  expect tab.texts(css(".label"))[1] == "Take the slip face to the Thistle"
  press_keys(tab, "2")
  expect tab.texts(css(".summary"))
    == ["Noon caught her between the Beetle's Dune and the Thistle, under a load of 10 crumbs."]
  (second, stop) = end_of_thread(tab)
  expect second == 600.0 and (stop - (3.0 - 2.0 * 51.0 / 57.0)).abs() < 0.000001
}

test "an ant who takes a road on the stroke of noon never sets out" {
  set_time_limit(120s)
  tab = open_game()
  press_keys(tab, "13131 31112 12131 21211 12")
  expect clock(tab) == "0 s" and tab.texts(css(".cost")) == ["57 s", "1 s"]
  expect tab.texts(css(".kind"))[0] == "1 Road"
  expect tab.texts(css(".note")) == ["Noon will catch her", "Noon will catch her"]
  press_keys(tab, "1")
  expect tab.texts(css(".summary"))
    == ["Noon caught her at the Beetle's Dune, under a load of 9 crumbs."]
  expect end_of_thread(tab) == (600.0, 3.0)
}
