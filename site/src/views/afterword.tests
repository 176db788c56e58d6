import test_tabs { css, role }
import ../known_trails { nearly_home }
import ../playing { open_game }

with test_tabs

type NoClipboard {}

NoClipboard is Copier {
  fn put(self, _text: Str) -> Copier.put { :refused }
}

test "if the browser won't copy the link, the keyboard can reach it" with Copier = NoClipboard {} {
  tab = open_game(trail: "{nearly_home}1")
  tab.press_in("Copy a link to this saga", "enter")
  expect tab.has_text(role(:status), "This browser wouldn't copy it.")
  tab.press("tab")
  expect tab.count(css("input:focus")) == 1
  expect tab.value(css("input:focus")).ends_with("/?saga={nearly_home}1")
}
