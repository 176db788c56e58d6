"""Plays the game in a real tab. Each step waits until the page has taken it."""
import json

import chromium

# The trails of two homecomings, on mornings 1 and 4.
HOME = "1313131112121311111111211"
HOME_BY_TUNNEL = "4-121211121312111321211112"
LINK = f"/?saga={HOME}"

# What a player can read off the page.
SHOWN = {
    "morning": "document.querySelector('.stage hgroup p')?.textContent.split(' ')[1]",
    "place": "document.querySelector('.story h2')?.textContent",
    "clock": "document.querySelector('.clock strong')?.textContent",
    "saga": "document.querySelector('.book h2')?.textContent",
    "costs": "[...document.querySelectorAll('.cost')].map(cost => cost.textContent)",
}

# The game's words, and the size of each of the saga's pictures as a file.
GAME = """[...document.querySelectorAll('.stage, .turn, .book header, .plate')]
  .map(part => part.toDataURL?.().length ?? part.textContent)"""

# This tells one entry of the tab's history from another.
ENTRY = "(navigation.currentEntry?.key ?? performance.timeOrigin)"


class Player:
    def __init__(self, tab):
        self.tab = tab
        tab.call("Page.enable")
        tab.call(
            "Page.addScriptToEvaluateOnNewDocument",
            source="addEventListener('pageshow', event => window.wasKept = event.persisted)",
        )

    def new_tab(self, address):
        other = Player(chromium.Tab(self.tab.chromium, self.tab.site))
        other.visit(address)
        return other

    def bring_forward(self):
        """A tab that's behind another draws no frames, so its ant would never finish a move."""
        self.tab.call("Page.bringToFront")

    def visit(self, address):
        self.load(lambda: self.tab.visit(address))

    def visit_another_site(self):
        self.load(lambda: self.tab.call("Page.navigate", url="data:text/html,<h2>Elsewhere</h2>"))

    def reload(self):
        self.load(lambda: self.tab.call("Page.reload"))

    def reopen(self, trail):
        """Reloads the game as if this tab had saved the trail."""
        self.tab.value(f"""sessionStorage.own_trail = '"{trail}"'""")
        self.reload()

    def load(self, begin):
        began = self.tab.value("performance.timeOrigin")
        begin()
        self.tab.expect(f"performance.timeOrigin > {began} && !!document.querySelector('h2')", True)

    def go(self, steps):
        """Goes so many entries Forward, or Back if it's negative."""
        history = self.tab.call("Page.getNavigationHistory")
        entry = history["entries"][history["currentIndex"] + steps]
        left = self.tab.value(ENTRY)
        self.tab.call("Page.navigateToHistoryEntry", entryId=entry["id"])
        self.tab.expect(f"{ENTRY} != '{left}' && !!document.querySelector('h2')", True)

    def press(self, keys):
        for key in keys:
            self.tab.expect("!!document.querySelector('.choice:enabled')", True)
            self.tab.value("window.lastCard = document.querySelector('.choice')")
            self.tab.key_down(key)
            self.tab.key_up(key)
            self.tab.expect(
                "!lastCard.isConnected && !!document.querySelector('.choice:enabled, .book')", True
            )

    def click(self, label):
        control = f"""[...(document.querySelector('dialog') ?? document).querySelectorAll('a, button')]
          .find(control => control.textContent == {json.dumps(label)})"""
        self.tab.expect(f"!!{control}", True)
        x, y = self.tab.value(f"""(control => {{
          control.scrollIntoView({{block: 'center'}})
          const box = control.getBoundingClientRect()
          return [box.x + box.width / 2, box.y + box.height / 2]
        }})({control})""")
        for kind in ["mousePressed", "mouseReleased"]:
            self.tab.call("Input.dispatchMouseEvent", type=kind, x=x, y=y, button="left", clickCount=1)

    def expect(self, **wanted):
        for name, value in wanted.items():
            self.tab.expect(SHOWN[name], value)
