# Reviews

## 2027-01-09, of commit 2981575

One bug was found, and it shows in two ways. "Keys" are the numbers on the cards, and LINK is
`?saga=1313131112121311111111211`, though any saga's link will do.

### Bug: the browser's Back button brings back an old journey, and the newer one is lost

This was seen on the built site in Chromium 156, with a fresh profile and a single tab. It wasn't seen
with `--disable-features=BackForwardCache`, where the first input below rightly ends at the locust.

**Her progress is lost.**

- Input: open the game and press keys 111, which leaves her at the pit with 554 s. Enter LINK in the same
  tab's address bar, and click "Lead an ant of your own". Press 1 ten more times, so that she's at the
  locust with 420 s. Press Back twice, and then key 1.
- Right answer: after Back she's still at the locust with 420 s, and key 1 lifts the wing. README.md says
  that the browser keeps the journey in hand, and nobody gave this one up.
- What it did: after Back she's at the pit again with 554 s, with no notice. Key 1 plays the pit's card,
  and leaves 550 s. A reload and a new tab then both show 550 s, so the ten turns are gone for good.

**"Try this morning" doesn't ask.**

- Input: open LINK. Enter the game's own address in the same tab, and press keys 111. Press Back once,
  and click "Try this morning".
- Right answer: it asks first, as README.md says it does "if the journey in hand has begun and isn't over".
- What it did: with no question, the tab has a new ant with 600 s, and still has after a reload. Only a
  new tab, opened before her next card, can take up the old journey.

### For the owner to decide

1. **One card in a forgotten tab can cost a long journey.** Open two tabs, play 20 cards in the first and
   then one in the second, and close the first. A new tab has the one-card journey, and the other is gone.
   README.md says so, but the page gives no warning. It's also lost if the second tab is opened after the
   20 cards, takes "Start over", and the first is then closed, though no other journey has moved.
2. **A finished saga goes at one click.** "Send out another ant" discards it without asking, as README.md
   says, and so does "Next morning". An elegy, or a homecoming that isn't a best, can't be got back unless
   its link was copied.
3. **The blade doesn't speed the one card that says "Carve".** On morning 1, after keys
   13131 31313 11121 21, the page says "Glass blade: carves in half the time" above "Carve the tip off the
   tail", at 16 s. It's also 16 s once she has given the blade back (keys 13131 31313 11121 11). The blade
   only helps at the locust. The card's price is what she pays, so it may be just the words that are off.

### What was tried, and held

- 302 random journeys, of 9,391 turns, on the built page, by number key, click, Tab and Enter, with
  reloads between. They matched a model written apart in Python: the cards' order, numbers, costs and two
  warnings, Enter's card, the clock, the return scenes, the saves, the facing verses and the almanac.
  By that model, no way out and no burden loses her on any of the 330 mornings.
- An almanac of all 330 mornings, which loads in 0.2 s, its sorting, and damaged or repeated lines in it.
  The three longest searches for a way home among 8,588 random ways out each took under 0.1 s.
- Storage that's full or blocked, where the page plays on and says that it can't save. Bad, overlong and
  padded links and morning numbers. Two tabs, and Back and Forward otherwise, with a dialog open too.
- Double clicks on a card and on the buttons that start a journey, at four window sizes. Keys with Ctrl
  or Alt, from the number pad, and behind a dialog. A phone 360 pixels wide.
- A wait after which she's too poor to keep her word, which its card warns of.

Not tried: another browser, a screen reader, and two tabs that come home in the same instant, which the
owner has already let stand.
