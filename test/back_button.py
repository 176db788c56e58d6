#!/usr/bin/env python3
"""Goes Back and Forward on the built site, in a Chromium with its usual settings.

That keeps a page that's left, and brings it back as it was. A page test has no such cache.
"""
import chromium
from playing import HOME, LINK, Player


def back_keeps_the_newer_journey(player):
    player.visit("/")
    player.press("111")
    player.visit(LINK)
    player.click("Lead an ant of your own")
    player.press("1" * 10)
    player.go(-1)
    player.go(-1)
    player.expect(place="The Fallen Locust", clock="420 s", costs=["4 s", "10 s", "18 s"])
    player.press("1")
    player.expect(clock="416 s")
    player.go(+1)
    player.go(+1)
    player.expect(clock="416 s")
    player.reload()
    player.expect(clock="416 s")
    player.new_tab("/").expect(clock="416 s")


def back_leaves_a_journey_given_up(player):
    player.visit("/")
    player.press("111")
    player.visit(LINK)
    for label in ["Lead an ant of your own", "Start over", "Send out another ant", "Next morning"]:
        player.click(label)
    player.press("1")
    player.go(-1)
    player.go(-1)
    player.expect(morning="2", place="The Antlion's Pit", clock="580 s", costs=["4 s", "12 s"])


def trying_a_morning_asks_after_back(player):
    player.visit(LINK)
    player.visit("/")
    player.press("111")
    player.go(-1)
    player.click("Try this morning")
    player.click("Keep my ant")
    player.click("Lead an ant of your own")
    player.expect(place="The Antlion's Pit", clock="554 s")


def back_keeps_each_tab_to_its_own_journey(player):
    player.visit("/")
    player.press("11")
    second = player.new_tab("/")
    second.press("11")
    player.bring_forward()
    player.visit(f"/?from=mail&saga={HOME}#top")
    player.expect(saga="Argenta the Shade of Her People")
    second.bring_forward()
    second.press("1")
    player.bring_forward()
    player.go(-1)
    player.expect(clock="574 s")
    second.expect(clock="530 s")
    player.new_tab("/").expect(clock="530 s")


def back_past_another_site(player):
    """Chromium then gives the two pages a process each, and each process its own copy of storage."""
    player.visit("/")
    player.visit_another_site()
    player.visit("/")
    player.press("1")
    player.go(-2)
    player.expect(clock="580 s")
    player.reload()
    player.expect(clock="580 s")


def back_keeps_what_could_not_be_saved(player):
    """Only a kept page has this journey, so this also shows that Chromium does keep them."""
    player.visit("/")
    player.tab.value("Storage.prototype.setItem = () => { throw new DOMException() }")
    player.press("1")
    player.visit("/?another-page")
    player.go(-1)
    player.expect(clock="580 s")


for case in [
    back_keeps_the_newer_journey,
    back_leaves_a_journey_given_up,
    trying_a_morning_asks_after_back,
    back_keeps_each_tab_to_its_own_journey,
    back_past_another_site,
    back_keeps_what_could_not_be_saved,
]:
    print(case.__name__, flush=True)
    with chromium.first_tab() as tab:
        case(Player(tab))
