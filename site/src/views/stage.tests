import test_tabs { BrowserTab, css, wait }
import ../known_trails { to_the_locust }
import ../playing { click_cards, clock, open_game, pixel, press_keys, reopen }

with test_tabs

// The color at a point of the drawing, whose origin is on the ground in the middle of the picture.
fn color_at(tab: BrowserTab, x: F64, y: F64) -> Text {
  tab.resize(1280, 730)  // The picture is then 380 pixels high, so a pixel is one unit.
  wait(1s)
  pixel(tab, ".picture", 640.0 + x, 296.0 + y)
}

fn color_on_trail(saved: Str, x: F64, y: F64) -> Text {
  tab = open_game(trail: saved)
  color = color_at(tab, x, y)
  tab.close()
  color
}

test "each stop is drawn as itself" {
  set_time_limit(120s)
  expect color_on_trail("1", -96.0, -210.0) == "#9a5aa8"             // The thistle's flower.
  expect color_on_trail("111", -120.0, -52.0) == "#9a8c98"           // The pebble by the pit.
  expect color_on_trail("11111", -40.0, 0.0) == "#e9a95e"            // The dune's sunny side.
  expect color_on_trail("1111111", 140.0, -140.0) == "#fbf3e0"       // Bone.
  expect color_on_trail("111111111", -90.0, -30.0) == "#b9705a"      // The cairn's lowest stone.
  expect color_on_trail("11111111111", 0.0, -70.0) == "#3f8fd8"      // Glass.
  expect color_on_trail("1111111111111", -28.0, -60.0) == "#9aa548"  // The locust's chest.
}

test "the pictures follow the morning's order" {
  set_time_limit(120s)
  expect color_on_trail("3-1", 0.0, -70.0) == "#3f8fd8"            // The glass is first,
  expect color_on_trail("3-111", -96.0, -210.0) == "#9a5aa8"       // and then the thistle.
  expect color_on_trail("3-11111111111", -40.0, 0.0) == "#e9a95e"  // The dune is last.
}

test "each weather has a sky of its own, which comes round again" {
  set_time_limit(120s)
  skies =
    ["", "2-", "3-", "4-", "5-", "6-", "7-"].map(saved => color_on_trail(saved, 200.0, -280.0))
  expect Set.of(skies[..5]).size == 5 and skies[5..] == skies[..2]
}

test "the grub is drawn raw, roasted or burnt, by how long she was away" {
  set_time_limit(120s)
  expect color_on_trail("{to_the_locust}11", 142.0, -2.0) == "#fdf4e0"
  expect color_on_trail("{to_the_locust}31", 142.0, -2.0) == "#cf8434"
  expect color_on_trail("111111111113131", 142.0, -2.0) == "#3a2a2a"
}

test "the beetle stands on her dune when she has lent the dew, and an early return finds her in bed" {
  set_time_limit(120s)
  (beetle, drop, burrow) = ("#35324e", "#86d8f0", "#4a2a2e")
  expect color_on_trail("13121", 3.0, -137.0) == beetle
    and color_on_trail("13121", -46.0, -107.0) == drop
  expect color_on_trail("131212", 3.0, -137.0) == beetle
  expect color_on_trail("131212", -46.0, -107.0) != drop

  tab = open_game()
  click_cards(tab, "1113121111121211211")
  expect clock(tab) == "253 s"
  early = (tab.stored(:tab, "own_trail") else "").replace("\"", "")
  expect color_on_trail(early, 0.0, -77.0) == burrow
    and color_on_trail(early, 3.0, -137.0) != beetle
}

test "the skull's shadow is long on the way out, and has shrunk on the way home" {
  tab = open_game(trail: "1312121")
  tab.resize(1280, 800)
  wait(1s)
  expect tab.texts(css("h2")) == ["The Camel's Skull"] and is_shaded(tab, 879.0, 401.0)
  reopen(tab, trail: "{to_the_locust}311111")
  wait(1s)
  expect tab.texts(css("h2")) == ["The Camel's Skull"] and not is_shaded(tab, 879.0, 401.0)
  expect is_shaded(tab, 736.0, 365.0)
}

fn is_shaded(tab: BrowserTab, x: F64, y: F64) -> Bool {
  tab.color_at(css(".stage canvas"), x, y).r < 215
}

test "she carries the piece that she chose, and the locust has the other two" {
  set_time_limit(120s)
  (key, left, load, taken) = each(
    ("1", "416 s", "2 crumbs", "wing"),
    ("2", "410 s", "5 crumbs", "haunch"),
    ("3", "402 s", "9 crumbs", "head"),
  )
  tab = open_game()
  press_keys(tab, "11111 11111 111{key}")
  expect clock(tab) == left and tab.texts(css(".load")) == [load]

  // Each piece has a color, a point on her back and a point on the locust.
  for (piece, color, on_her, on_locust) in [
    ("wing", "#f7e9c8", (-145.0, -33.0), (170.0, -126.0)),
    ("haunch", "#b3b552", (-151.0, -51.0), (14.0, -36.0)),
    ("head", "#8f9444", (-196.0, -62.0), (-111.0, -75.0)),
  ] {
    is_on_her = color_at(tab, on_her.0, on_her.1) == color
    is_on_locust = color_at(tab, on_locust.0, on_locust.1) == color
    expect (piece, is_on_her, is_on_locust) == (piece, piece == taken, piece != taken)
  }
}
