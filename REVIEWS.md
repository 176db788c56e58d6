# Reviews

Nothing below is still open. Both bugs are fixed, and so are the blade's words, the missing beetle and the
slow double tap. The owner let the rest stand: forgotten tabs, discarded sagas, seven beetles for nine, a
width of 360 pixels, and the chart in a high-contrast theme.

## 2027-01-09, of commit 2981575

One bug was found, and it shows in two ways. "Keys" are the numbers on the cards, and LINK is
`?saga=1313131112121311111111211`, though any saga's link will do.

### Bug: the browser's Back button brings back an old journey, and the newer one is lost

This was seen on the built site in Chromium 156, with a fresh profile and a single tab. It wasn't seen
with `--disable-features=BackForwardCache`, where the first input below rightly ends at the locust.

**Her progress is lost.**

- Input: open the game and press keys 111, which leaves her at the pit with 554 s. Enter LINK in the same
  tab's address bar, and click "Lead an ant of your own". Press 1 ten more times, so that she's at the
  locust with 420 s. Press Back twice, and then key 1.
- Right answer: after Back she's still at the locust with 420 s, and key 1 lifts the wing. README.md says
  that the browser keeps the journey in hand, and nobody gave this one up.
- What it did: after Back she's at the pit again with 554 s, with no notice. Key 1 plays the pit's card,
  and leaves 550 s. A reload and a new tab then both show 550 s, so the ten turns are gone for good.

**"Try this morning" doesn't ask.**

- Input: open LINK. Enter the game's own address in the same tab, and press keys 111. Press Back once,
  and click "Try this morning".
- Right answer: it asks first, as README.md says it does "if the journey in hand has begun and isn't over".
- What it did: with no question, the tab has a new ant with 600 s, and still has after a reload. Only a
  new tab, opened before her next card, can take up the old journey.

### For the owner to decide

1. **One card in a forgotten tab can cost a long journey.** Open two tabs, play 20 cards in the first and
   then one in the second, and close the first. A new tab has the one-card journey, and the other is gone.
   README.md says so, but the page gives no warning. It's also lost if the second tab is opened after the
   20 cards, takes "Start over", and the first is then closed, though no other journey has moved.
2. **A finished saga goes at one click.** "Send out another ant" discards it without asking, as README.md
   says, and so does "Next morning". An elegy, or a homecoming that isn't a best, can't be got back unless
   its link was copied.
3. **The blade doesn't speed the one card that says "Carve".** On morning 1, after keys
   13131 31313 11121 21, the page says "Glass blade: carves in half the time" above "Carve the tip off the
   tail", at 16 s. It's also 16 s once she has given the blade back (keys 13131 31313 11121 11). The blade
   only helps at the locust. The card's price is what she pays, so it may be just the words that are off.

### What was tried, and held

- 302 random journeys, of 9,391 turns, on the built page, by number key, click, Tab and Enter, with
  reloads between. They matched a model written apart in Python: the cards' order, numbers, costs and two
  warnings, Enter's card, the clock, the return scenes, the saves, the facing verses and the almanac.
  By that model, no way out and no burden loses her on any of the 330 mornings.
- An almanac of all 330 mornings, which loads in 0.2 s, its sorting, and damaged or repeated lines in it.
  The three longest searches for a way home among 8,588 random ways out each took under 0.1 s.
- Storage that's full or blocked, where the page plays on and says that it can't save. Bad, overlong and
  padded links and morning numbers. Two tabs, and Back and Forward otherwise, with a dialog open too.
- Double clicks on a card and on the buttons that start a journey, at four window sizes. Keys with Ctrl
  or Alt, from the number pad, and behind a dialog. A phone 360 pixels wide.
- A wait after which she's too poor to keep her word, which its card warns of.

Not tried: another browser, a screen reader, and two tabs that come home in the same instant, which the
owner has already let stand.

## 2027-01-09, a second review, of commit cd03ece

This one looked where the first didn't, on the built site in Chromium 156. It found one small bug, and no
new way to lose a journey. The Back button's bug above is still there.

### Bug: after a click on the picture or the verse, Enter doesn't take the road

- Input: open the game and press keys 11, which leaves her at the thistle with 574 s and one card, the
  20 s road. Click the picture, and press Enter. The same happens on the first screen, and after a click
  on the verse.
- Right answer: she runs to the pit, with 554 s left. README.md says "Enter takes the road", and excepts
  only a card with a warning. This card has none, and no other button or field has the focus.
- What it did: nothing, and she still has 574 s. Key 1 takes the road, and Enter's card has the focus
  again at the next road.

### For the owner to decide

1. **The picture of borrowing the dew has no beetle.** After keys 111112, the verse says "The beetle lets
   it slide" and she speaks, but the dune shows only a burrow with two feelers. The saga has that picture
   beside "A beetle on a dune stands on her head", as in `?saga=14-121212111311121112111111121`. It's the
   look of her early return scene, when she has gone to bed. README.md promises a match only for unmet
   deeds. Less plainly, "Nine beetles in a row" is beside seven.
2. **A slow double tap on "Keep going" plays the card behind it.** On a touch screen of 390 × 800, after
   keys 111, tap "Start over" and then tap "Keep going" twice, 0.45 s apart. The second tap rolls the
   pebble, for 22 s, and can't be undone. Taps up to 0.35 s apart played nothing.
3. **The names don't fit a phone 320 pixels wide.** With the Well-Remembered, the Unbeholden, the Shade of
   Her People and the Magnificent Thief earned (written into storage for this), a finished saga's page is
   353 pixels wide, and the third column of names runs off the screen. All ten fit at 360.
4. **The chart is hard to read in a dark high-contrast theme** (`forced-colors`). Her thread is nearly
   black on black, and the key loses its two colors, so nothing says which band is help.

### What was tried, and held

- The saga's pictures against their verses, by eye: all 18 outward deeds and 48 of the 54 return scenes,
  from 70 journeys that were played one after another in one tab, each on its own morning. All the hints
  and verses were read again for words that another morning makes false, and none was found.
- Those journeys' 69 homecomings in the almanac: its pages, a click on a row's other cells, and Back and
  Forward from an entry. A digit that's typed in one of its menus plays no card.
- Coming home on a page that Back has brought back keeps the almanac's newer entry.
- The real clipboard, also over plain HTTP and from `/index.html` with a query and a fragment. Links
  with a tracker's parameter, a fragment, a second `saga` or a broken escape. A damaged list of names,
  which starts again from none, while the game and the almanac go on.
- Enter after "Keep going", which never gives up the journey, and a digit typed with Shift, as on a French
  keyboard. Dark mode, a phone on its side, and all four gifts at 320 pixels.
- One turn's accessibility tree, which has the cards in order with their costs and notes. Three idle
  minutes, in which the clock stood still and memory stayed under 3 MB.

Not tried: another browser, a real phone, and a real screen reader.
