#!/usr/bin/env python3
"""Wanders through one tab's history at random, in a Chromium that keeps the pages that it leaves.

Only the player changes her journey. So wherever the tab comes back to the game, and however, it has
to show just what it showed after the last change, down to the saga's pictures.
"""
import random

import chromium
from playing import GAME, HOME, HOME_BY_TUNNEL, LINK, SHOWN, Player

# Journeys to jump to, under way or finished. Each ends on a road, where a digit is its card's number.
JOURNEYS = [
    "1312121111131",
    "3-11111211111212121",
    HOME,
    HOME_BY_TUNNEL,
    "111111121111131221121",
]


class Walk:
    def __init__(self, player, seed):
        self.player, self.tab, self.random = player, player.tab, random.Random(seed)
        self.kept_returns = 0
        less_motion = {"name": "prefers-reduced-motion", "value": "reduce"}  # Cards are then quick.
        self.tab.call("Emulation.setEmulatedMedia", features=[less_motion])
        player.visit("/")
        self.history, self.at = ["game"], 0
        self.remember()

    def has(self, selector):
        return self.tab.value(f"!!document.querySelector('{selector}')")

    def remember(self):
        self.newest = self.tab.value(GAME)
        self.is_under_way = self.has("aside button")

    def arrive(self, screen):
        self.history[self.at + 1:] = [screen]
        self.at += 1

    def step(self):
        screen = self.history[self.at]
        steps = [self.leave, self.leave, self.go, self.go, self.go]
        steps += {"game": [self.change] * 4, "link": [self.follow_link] * 3, "elsewhere": []}[screen]
        self.random.choice(steps)()
        if self.history[self.at] == "game":
            self.tab.expect(GAME, self.newest)

    def leave(self):
        """Enters an address, or reloads."""
        screen = self.random.choice(["game", "link", "elsewhere"])
        if screen == self.history[self.at]:
            return self.player.reload()
        if screen == "elsewhere":
            self.player.visit_another_site()
        else:
            self.player.visit("/" if screen == "game" else LINK)
        self.arrive(screen)

    def go(self):
        others = [at for at in range(max(self.at - 3, 0), len(self.history)) if at != self.at]
        if not others:
            return self.leave()
        to = self.random.choice(others)
        self.player.go(to - self.at)
        self.at = to
        self.kept_returns += self.history[to] == "game" and self.tab.value("!!window.wasKept")

    def follow_link(self):
        is_trying = self.random.random() < 0.5
        self.player.click("Try this morning" if is_trying else "Lead an ant of your own")
        if is_trying and self.is_under_way:
            self.player.click("Send out another ant")
        self.tab.expect("!!document.querySelector('.clock')", True)
        self.arrive("game")
        if is_trying:
            self.player.expect(morning="1", clock="600 s")
            self.remember()

    def change(self):
        choice = self.random.randrange(4)
        if choice == 0 and self.has(".choice"):
            self.player.press("1")
        elif choice == 1 and self.is_under_way:
            self.player.click("Start over")
            self.player.click("Send out another ant")
            self.player.expect(clock="600 s")
        elif choice == 1:
            morning = int(self.tab.value(SHOWN["morning"]))
            self.player.click("Next morning")
            self.player.expect(morning=str(morning + 1))
        else:
            journey = self.random.choice(JOURNEYS)
            self.player.reopen(journey[:-1])
            self.player.press(journey[-1])
        self.remember()


for seed in range(2):
    with chromium.first_tab() as tab:
        walk = Walk(Player(tab), seed)
        for number in range(60):
            print(f"seed {seed}, step {number}: at {walk.at} of {walk.history}", flush=True)
            walk.step()
        assert walk.kept_returns > 0, "Chromium kept too few pages for this to test anything"
