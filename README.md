# There and Back by Noon

A ten-minute epic for one silver ant, played in a web page. On the way out she passes six places,
and at each you choose what to topple, borrow, promise or leave for later. She then meets the same
places in reverse, laden, under shrinking shadows, and each deed has ripened into help or trouble.
The finished saga is laid out as facing verses, each deed beside its homecoming. The wind rearranges
the desert each night, so there are 330 mornings to play, and an almanac of the best from each.

    stet run --watch     # serves it at http://127.0.0.1:8080 (needs Node 22.15 or later)
    stet test --scripts  # the page tests need Chromium, and the scripts Python too
    stet prove
    stet release         # writes the site to site/dist

It's written in Stet, whose pages are experimental. It has only been tried in Chromium. The page needs
360 pixels of width, and the chart isn't made for high-contrast themes.

## Playing

Click a card, or press its number. Enter takes the road, or drops another crumb if she has just dropped
one. It does that wherever you last clicked, unless a button, link, field or menu has the focus, or a
question is open. If that card has a warning that it leaves no way home, and another card has none, Enter
plays nothing. A click, its number, or Tab and then Enter still plays it. The chart shows her thread
through the places, and when each deed is help. Point at a card, or Tab to it, to preview it there.

- For one second after any question closes, however it was answered, a tap or a click plays no card, then
  or later. Keys work at once. A double tap that's slower than that does play the card under it.
- There are 600 seconds. They pass only when you choose, so reading is free. Home at exactly noon
  counts. If noon comes partway through a choice, nothing comes of it, and the saga is an elegy.
- At a place, out or home, and at the locust, the cards are laid out cheapest first, by the seconds
  printed on them and nothing else. A wait is sorted with the rest. Cards that cost the same keep the
  order that they're written in, with a wait after the others. Between places the road comes first, then
  any shortcuts, then dropping a crumb. The cards are numbered from 1 as they lie, and Tab and a screen
  reader meet them in that order.
- A card leaves a way home if some run of cards after it ends at the nest by noon. One that doesn't
  says "No way home after this" in red, ahead of its other notes. If noon comes during it, its only note
  is "Noon will catch her". It's still on offer, and she can play on to her elegy. If no card leaves a
  way home, the turn also says "No way home is left".
- A deed has three seasons, counted from when it's finished, and each is a different return scene.
  If the next season is help, and the shade will last that long, she can wait for it.
- A road costs 20 s, 3 s for each crumb, and up to 10 s of glare as the shadows shrink. She can drop
  crumbs or pay with them, but never her last. A road or a wait warns her if that will leave her no
  way to keep her word.
- A borrowed thing helps until it's given back. Three deeds reveal shortcuts, and a loan or a promise
  that a shortcut passes by is broken.
- Her load and her word earn her one of ten names. The browser keeps those, and the journey in hand.
  Each tab keeps its own journey, and shows the newest after Back, Forward or a reload. A new tab takes up
  the one that moved last. If the browser won't save, the page says so, and only that page has the journey.
- In the saga, a deed that she never came back to is drawn pale and without her, as its verse tells it,
  whenever the journey ended. The picture of her end still shows whatever is in sight as it was then.
- A finished saga can be shared as a link, and a copied link is the way to keep one. "Send out another
  ant" discards the saga without asking, and closing a tab loses its journey if another tab's has moved
  since.
- The Sahara won't be retuned. Links and saves keep their meaning for good, so they carry no version.
  Their digits count each turn's choices in the order that they're written in, before any sorting, so at
  a place a digit needn't be the number on the card.

## The mornings

- **The order.** Morning 1 has the thistle, the pit, the dune, the skull, the cairn and the bottle, which
  are numbered 1 to 6. Their orders are sorted as six-digit numbers, without any that has the dune first,
  the cairn first or second, or the skull last. Of those 330, morning N has the one at position
  (N − 1) × 127 modulo 330, counting from 0.
- **The seasons.** For each stop that a place has moved nearer the nest, its deeds ripen and spoil 70 s
  later, and for each stop farther out, 70 s sooner. Every other figure is the same on all mornings.
- **Shortcuts.** Both ends move with the place that reveals it, so one may start at the locust or end at
  the nest. Two from one stop are offered in the order that she learned them.
- **The weather** goes round in fives: Fair, Baked ground (nothing topples), Drought (nothing can be
  borrowed), Ill will (nobody takes a promise) and Crows (nothing can be left for later). The other
  cards are laid out as usual, and numbered from 1. Each weather has its own look in the pictures.
- **The words.** A few of morning 1's hints and verses tell of where a place lies or how long a deed
  takes. The other mornings have words for those that are true in any order.
- **Choosing.** A first visit is morning 1. Before her first card, and under her finished saga, type a
  morning's number or take "Next morning", where 1 follows 330. Spaces round the number and zeros before
  it don't matter, and anything else is refused. "Start over" and "Send out another ant" stay on the same
  morning. The morning is saved with the journey, even before her first card. Choosing one isn't a move,
  so a new tab still takes up a journey that another tab has played.
- **Links** are `?saga=N-DIGITS`, with no leading zero. Morning 1 writes plain digits, and also reads
  `1-DIGITS`. A linked saga offers "Try this morning", which asks first if the journey in hand has begun
  and isn't over. In a tab that has shown only the link, that's the journey that it would take up.
- **The almanac** has this browser's best homecoming for each morning: most crumbs, then most seconds to
  spare, and in a tie the older. A journey is entered as she reaches the nest, whichever tab plays it, so
  elegies, linked sagas and journeys that ended before there was an almanac never count. A damaged entry
  is dropped, and the rest stay. Her saga says "A new best for this morning" in the tab that played it,
  until that's beaten, and otherwise gives the best if there is one. The table has 25 entries to a page.
- Every rule under Playing holds on every morning, and a new ant can always get home.

## The rules, and how they're checked

The proofs are about the rules, and stop where the page takes over. **What the page shows, which card a
key or a click plays, and what it saves and reads back are only tested.**

These are **proved**, for every journey through any desert (site/src/rules):

- **The route.** She turns back only after doing a deed at every place. She then meets the places in
  reverse order, unless you choose a shortcut that starts where she is and that one of her own deeds
  revealed. She never comes to a place twice on the way home.
- **The scenes.** A return scene is the early, ripe or late scene of the deed that she did at that
  place, by the seconds since she finished it. Nothing changes a deed, or its time, afterward.
- **The choices.** She's offered all of these, each in its turn, and nothing else: every deed of the
  place, every burden, every reply to a scene that leaves her a crumb, the plain road, every known
  shortcut from here, dropping any crumb but her last, and a wait until the next season if that's help
  and the shade will last. How long the shade lasts is only tested.
- **The costs.** A choice is accepted just when it's on offer at that cost, and the clock then moves by
  exactly that much. A refused choice changes nothing. She's caught just when the clock passes noon,
  and then nothing comes of the choice. How a cost is worked out, and so what a borrowed thing does for
  her, is only tested.
- **The cards' order** (site/src/rules/layout.stet). At a place or the locust, no card costs less than
  the one before it. Sorting adds no card, loses none and changes no cost. It never swaps cards that cost
  the same, and moves none between places. Their order before sorting, such as that the road comes
  first, is only tested.
- **No dead ends.** Until the journey is over there's always a choice, and none is free, though it may
  be too late for any to get her home. A wait ends in a scene of help, and never after noon, though she
  may be too poor for that scene's best reply. On the way home she always has at least one crumb.
- **The warnings** (site/src/views/wording.stet). A card says "No way home after this" or "Noon will
  catch her" just when no run of choices after it ends at the nest by noon. So while she can get home,
  some card says neither, and a player who takes only those gets there. That a new ant can get home is
  only tested, on all 330 mornings.
- **Enter** (site/src/views/enter.stet). The card that's picked for Enter never loses an ant who could
  still get home. Enter gets its usual card, or none if that leaves no way home and another card leaves
  one. That the usual card is the road, or another drop, is only tested.
- **Her load** is what she has lifted and gathered, less what she has paid and dropped.
- **Her word** at a place is kept just when she finished a reply there that keeps it, so never where a
  shortcut passed by. She holds a borrowed thing until then.
- **Her name** follows from whether she got home, her load, and whether she settled every loan and
  promise or made none.
- **The saga.** Every deed is listed in order. Beside it is the scene that she faced when she replied,
  as help or trouble, and then her reply, unless noon cut that short. Nothing that she does later changes
  them. In a finished saga, a deed that she never came back to has its verse for that, and is neither
  help nor trouble.
- **The chart's bands** say whether she'd meet help or trouble, for each second from a deed until just
  before noon. The second of noon itself has no band.

These are **proved** for every morning of the Sahara, the desert that the page plays in:

- **Links and saves** (site/src/trail.stet). No turn has more than nine cards, so a choice is one digit.
  Reading the digits that were written for a journey gives the same journey, on the same morning. That
  the mornings stay as they are, so that old digits keep their meaning, and that other forms of link are
  refused, are only tested.
- **The almanac** (site/src/almanac.stet). Each entry is a real homecoming of its morning, with that
  journey's name, crumbs and seconds. It takes a homecoming just when that morning has no entry or a
  worse one, and no other morning's entry changes. Reading a saved almanac keeps each morning's best and
  invents nothing, however damaged its other lines are. Writing it out, and that the page hands it each
  of her homecomings and no others, are only tested.

Listing the choices and taking one are proved never to panic or loop forever. The other proofs say only
that an answer is right if one is given.

These are **only tested**:

- Each of the 330 mornings' order, seasons, shortcuts and deeds, against the rules above, and that
  morning 1 is the desert as it was. Which words count on the order was found by reading them.
- Each card's price and notes, against what happens when it's played, over thousands of random journeys,
  on random mornings. That includes what the gifts do, which cards their notes tell of, the figures in its
  hint, and the warning that she'll be too poor to keep her word. Each deed's "Help if she's back…" is
  tried at every second of every morning.
- That the page shows what the rules say: the cards, "No way home is left", the clock, the load, the
  chart, and the saga's verses, side by side. Eight random journeys, in all five weathers, are played
  through on the page, and chosen ones arrive a second either side of a season's turn and of noon. Her
  thread and "the roads home" have a few examples.
- That the page lays out the cards in their order, and that a number key, a click, Tab and the preview go
  by it. These have chosen examples, with waits, ties and a warning among them.
- That each of the saga's pictures is of the right place and moment. What's handed to the painter is
  tested over random journeys, and the landmarks and suns are read from the pixels of one saga. Each
  unmet deed's picture is held to the look that was matched to its verse by eye, and four are read from
  their pixels, as are each weather's sky and the subject of each deed's outward picture. Most of the
  drawing was only checked by eye.
- On morning 1, that no card on any of the 729 ways out has a warning, nor any burden, that all 54 return
  scenes and all ten names can be reached, and, over random journeys, that a wait leaves a way home.
- That each name's hint is true, and, over random journeys, that an elegy says where noon caught her.
- The browser's storage, up to three tabs at once, shared links, choosing a morning, the almanac's table,
  the keys, and that a second press can't take a choice whose cost is unread, or one that a question
  covered. A browser has no lock on its storage, so of two tabs that come home within a few milliseconds,
  one's entry could be lost.
- That Back and Forward never undo a turn or bring back a journey that was given up. Scripts in test/ try
  chosen and random ways through a tab's history, in a Chromium that keeps the pages that it leaves.
- That a held Enter plays nothing more. The page cancels each repeat, and Stet would drop its click
  anyway, so a page test can't tell whether the page does. test/held_enter.py asks Chromium itself.

A saved journey, a link or an almanac's entry is **checked at run time**, by playing its digits through
the rules. It's dropped if one of them isn't a choice on offer.

## The code

| In site/src | |
|-|-|
| rules/ | The sun, the calendar of mornings, the journey, the order of the cards, the search for a way home, the saga and the chart's figures, with no vars or views |
| places/ | The desert itself: each place's deeds, scenes and verses, and how a morning lays them out |
| art/ | The canvas. staging.stet decides where things stand, and the rest paint them |
| views/ | The cards, the gauges, the chart, the book, the choice of a morning and the almanac's table |
| game.stet, trail.stet | The page's state, and a journey written as digits for saving and sharing |
| questions.stet | The page's questions, and the second after one in which a tap plays no card |
| almanac.stet | The best homecoming of each morning |

Of Stet's parts it uses the look, dialog, shortcuts and, for the almanac, extra/data_table. The facing
verses aren't such a table, since they're a poem, with nothing to sort or filter. A card's notes are
printed on it and not in tooltips, so that they can be read on a touch screen before choosing. The
notices aren't toasts, because each has to stay beside its field: a link that's to be copied by hand, or
a morning that was refused.
