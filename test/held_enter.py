#!/usr/bin/env python3
"""Holds Enter down on the built site, and checks that the page itself cancels each repeat.

Stet's runtime also drops the click that a repeat would cause, so the page looks the same either way,
and a page test can't tell. This asks Chromium whether each key event was cancelled.
"""
import chromium


def expect_turn(tab, clock, focus):
    """Waits until she has stopped, with this on the clock and the focus on this kind of card."""
    tab.expect(
        """document.querySelector('.choice:enabled') && [
             document.querySelector('.clock strong').textContent,
             document.activeElement.dataset.kind ?? null]""",
        [clock, focus],
    )


def hold_enter(tab):
    expect_turn(tab, "600 s", "Road")
    tab.value("repeats = []; addEventListener('keydown', e => e.repeat && repeats.push(e), true)")
    tab.key_down("Enter")
    expect_turn(tab, "580 s", None)
    tab.key_down("3")
    tab.key_up("3")
    expect_turn(tab, "556 s", "Road")
    for _ in range(3):
        tab.key_down("Enter", is_repeat=True)
    tab.expect("repeats.map(event => event.defaultPrevented)", [True] * 3)
    expect_turn(tab, "556 s", "Road")
    tab.key_up("Enter")
    tab.key_down("Enter")
    expect_turn(tab, "536 s", None)


with chromium.first_tab() as tab:
    tab.visit("/")
    hold_enter(tab)
