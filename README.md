# There and Back by Noon

A ten-minute epic for one silver ant, played in a web page. On the way out she passes six places,
and at each you choose what to topple, borrow, promise or leave for later. She then meets the same
places in reverse, laden, under shrinking shadows, and each deed has ripened into help or trouble.
The finished saga is laid out as facing verses, each deed beside its homecoming.

    stet run --watch    # serves it at http://127.0.0.1:8080 (needs Node 22.15 or later)
    stet test           # the page tests need Chromium
    stet prove
    stet release        # writes the site to site/dist

It's written in Stet, whose pages are experimental. It has only been tried in Chromium.

## Playing

Click a card, or press its number. Enter takes the road. The chart shows her thread through the
places, and when each deed is help. Point at a card to preview it there.

- There are 600 seconds. They pass only when you choose, so reading is free. Home at exactly noon
  counts. If noon comes partway through a choice, nothing comes of it, and the saga is an elegy.
- A deed has three seasons, counted from when it's finished, and each is a different return scene.
  If the next season is help, and the shade will last that long, she can wait for it.
- A road costs 20 s, 3 s for each crumb, and up to 10 s of glare as the shadows shrink. She can drop
  crumbs or pay with them, but never her last.
- A borrowed thing helps until it's given back. Three deeds reveal shortcuts, and a loan or a promise
  that a shortcut passes by is broken.
- Her load and her word earn her one of ten names. The browser keeps those, and the journey in hand.
  Two tabs each play their own journey, and a reload brings back the one that moved last.
- A finished saga can be shared as a link.

## The rules, and how they're checked

These are **proved**, for every journey through any desert (site/src/rules):

- **The order.** She turns back only after doing a deed at every place. From there each stop is the
  one before the last, unless you choose a shortcut that starts where she is and that one of her own
  deeds revealed. She never comes to a place twice on the way home.
- **The scenes.** A return scene is the early, ripe or late scene of the deed that she did at that
  place, by the seconds since she finished it. That record is never changed.
- **The costs.** A choice is accepted just when it's on offer at that cost, and the clock then moves by
  exactly that much. A refused choice changes nothing. She's caught just when the clock passes noon.
- **No traps.** Until the journey is over there's always a choice, none is free, a wait never runs
  past noon, and on the way home she always has at least one crumb.
- **The saga.** Every deed is listed in order, paired with her visit to that same place if she made one.

These are **only tested**:

- That the page shows what the rules say: the cost and notes on each card, the clock, the load, the
  chart, and the saga's verses, side by side. Most of the drawing was only checked by eye.
- How a cost is worked out, what the gifts do, that a known shortcut is offered, and which name is earned.
- That each of the 729 ways out leaves a way home, and that all 54 return scenes and all ten names
  can be reached.
- Saving, shared links, the keys, and that a second press can't take a choice whose cost is unread.

## The code

| In site/src | |
|-|-|
| rules/ | The sun, the journey, the saga and the chart's figures, with no vars or views |
| places/ | The desert itself: each place's deeds, scenes and verses |
| art/ | The canvas. staging.stet decides where things stand, and the rest paint them |
| views/ | The cards, the gauges, the chart and the book |
| game.stet, trail.stet | The page's state, and a journey written as digits for saving and sharing |

Of Stet's parts it uses the look, dialog and shortcuts. The facing verses aren't an extra/data_table,
since they're a poem, with nothing to sort or filter. A card's notes are printed on it and not in
tooltips, so that they can be read on a touch screen before choosing. The one notice, that a link was
copied, isn't a toast, because it has to stay when it holds a link to copy by hand.
