#!/usr/bin/env python3
"""Brings back a page that missed a newer journey, as a browser that drops no kept page would.

It has to be just as it is after a reload, with nothing left of the old journey.
"""
import chromium
from playing import GAME, HOME, HOME_BY_TUNNEL, Player

# The question that's open, and the card that has the focus.
WAITING = "[...document.querySelectorAll('dialog, .choice:focus')].map(part => part.textContent)"

CASES = [
    ("131", "1312121111131", lambda player: player.tab.key_down("1")),  # She's still moving.
    ("1312", "2-", lambda player: player.click("Start over")),
    ("13", HOME, lambda player: player.click("Start over")),
    ("131212111113132", "131212111113111", lambda _: None),  # As many steps, but no road to focus.
    (HOME, HOME_BY_TUNNEL, lambda _: None),
]

with chromium.first_tab() as tab:
    player = Player(tab)
    tab.call(
        "Page.addScriptToEvaluateOnNewDocument",
        source="BroadcastChannel.prototype.postMessage = () => {}",
    )
    player.visit("/")
    for old, newer, leave_off in CASES:
        print(old, newer, flush=True)
        player.reopen(old)
        leave_off(player)
        player.visit("/?another-page")
        player.reopen(newer)
        reloaded = tab.value(f"[{GAME}, {WAITING}]")
        player.go(-1)
        tab.expect(f"[window.wasKept, {GAME}, {WAITING}]", [True, *reloaded])
