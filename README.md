# There and Back by Noon

This is a game for one player, in a web page. You lead a silver ant across the Sahara to find food, and
she has ten minutes to get home before noon.

On the way out she passes six places, and at each she does one **deed**: she topples something, borrows
something, makes a promise or leaves something for later. At the far end she cuts a piece from a fallen
locust. She then carries it home through the same places in reverse, where each deed has ripened into
help or trouble. When the journey is over, the page sings her **saga**, with the verse for each deed
facing the verse for her return to it.

The wind rearranges the desert each night, so there are 330 **mornings** to play.

## Starting it

The game is written in the language Stet, whose web pages are experimental. You need the `stet` command,
and Node 22.15 or later. Run this in the project's folder, and then open http://127.0.0.1:8080.

    stet run --watch

The page has only been tried in Chromium. It needs 360 pixels of width, and its chart isn't made for
high-contrast themes.

## A first journey

Each turn shows her choices as numbered **cards**, and each card says how many seconds it costs. Click a
card, or press its number. The chart beside the cards draws her path as a **thread**, and shows when each
deed would be help. Point at a card, or Tab to it, to preview it there.

A first visit opens on morning 1. Press the key 1 twenty-seven times, and let her stop moving after each.

| Presses | What happens |
|-|-|
| 1 and 2 | She runs to the thistle, and promises to lead a lost sister home. The clock shows 574 s. |
| 3 to 12 | She makes four more promises, and borrows a cricket's glass blade. |
| 13 and 14 | She reaches the locust and snips off a wing, which is worth 2 **crumbs** of food. |
| 15 and 16 | She's back at the cricket as his song ends, and gives the blade back. |
| 17 to 27 | She hurries home, and breaks most of her promises on the way. |

The saga then says:

    Argenta the Empty-Worded
    Morning 1 · Fair
    Home with 2 crumbs and 134 s to spare. She kept her word 2 of 6 times.

Click "Send out another ant", and try for a heavier load and a better name.

## The rules

These hold on every morning.

### The journey

- She has 600 seconds, which pass only when you choose, so reading is free. Home at exactly noon counts.
  If noon comes partway through a choice, nothing comes of that choice, and her saga is an **elegy**.
- The nest, the six places and the locust are her **stops**. A road from one to the next costs 20 s, 3 s
  for each crumb, and up to 10 s of glare as the shadows shrink.
- A deed goes through three **seasons**, early, ripe and late, which are counted from when it's finished.
  Each season has its own **scene** for her return, which is help or trouble, and she gets past it by
  choosing a **reply**. If the next season is help, and the shade will last that long, she can wait for it.
- She can drop crumbs or pay with them, but never her last.
- A borrowed thing helps her until she gives it back. She **keeps her word** at a place by settling the
  loan or the promise that she made there.
- Three deeds reveal **shortcuts** for the way home. A loan or a promise that a shortcut passes by is broken.
- How she ends earns her one of ten **names**, which go by her load and her word if she gets home.
- In the saga, a deed that she never came back to is drawn pale and without her, as its verse tells it,
  whenever the journey ended. The picture of her end shows whatever is in sight as it was then.

### The cards

- At a place or at the locust, the cards lie cheapest first, by the seconds printed on them and nothing
  else. That includes a wait. Cards that cost the same keep the order that they're written in, with a wait
  after the others. Between places the road comes first, then any shortcuts, and then dropping a crumb.
  The cards are numbered from 1 as they lie, and Tab and a screen reader meet them in that order.
- A card **leaves a way home** if some run of cards after it ends at the nest by noon. One that doesn't
  has a **warning** in red, "No way home after this", ahead of its other notes. If noon comes during it,
  the warning is "Noon will catch her", and it has no other note. A warned card is still on offer, so she
  can play on to her elegy. If every card is warned, the turn also says "No way home is left".
- A road or a wait also says if it will leave her too few crumbs to keep her word.
- Enter has a **usual card**, which is the road, or another drop if she has just dropped a crumb. Enter
  plays it wherever you last clicked, unless a button, link, field or menu has the focus, or a question is
  open. If the usual card is warned and another isn't, Enter plays nothing. A click, the card's number, or
  Tab and then Enter still plays it.
- A key that's held down plays only one card, and nothing plays a card while she's moving.
- For one second after a question such as "Start over?" closes, however it was answered, a tap or a click
  plays no card, then or later. Keys work at once. A double tap that's slower than that does play the card
  under it.

### The mornings

- Morning 1 has the thistle, the pit, the dune, the skull, the cairn and the bottle, which are numbered 1
  to 6. Sort their orders as six-digit numbers, and leave out any that has the dune first, the cairn first
  or second, or the skull last. Of those 330, morning N has the one at position (N − 1) × 127 modulo 330,
  counting from 0.
- For each stop that a place has moved nearer the nest, its deeds ripen and spoil 70 s later, and for each
  stop farther out, 70 s sooner. Every other figure is the same on all mornings, and a new ant can always
  get home.
- Both ends of a shortcut move with the place that reveals it, so one may start at the locust or end at the
  nest. Two from one stop are offered in the order that she learned them.
- The **weather** goes round in fives: Fair, Baked ground (nothing topples), Drought (nothing can be
  borrowed), Ill will (nobody takes a promise) and Crows (nothing can be left for later). A deed that it
  forbids has no card. Each weather has its own look in the pictures.
- A few of morning 1's hints and verses tell of where a place lies or how long a deed takes. The other
  mornings have words for those that are true in any order.
- You can choose a morning before her first card, and under her finished saga. Type its number, or take
  "Next morning", where 1 follows 330. Spaces round the number and zeros before it don't matter, and
  anything else is refused. "Start over" and "Send out another ant" stay on the same morning.

### Saves and links

- A journey is written down as a **trail**, which is its morning, a dash, and a digit for each choice. The
  morning has no leading zero. Morning 1 writes only the digits, but also reads `1-DIGITS`. A digit counts
  its turn's choices in the order that they're written in, before any sorting, so at a place it needn't be
  the number on the card. The first journey above has the trail `131213121212111112121212111`.
- The Sahara won't be retuned. Trails keep their meaning for good, so they carry no version.
- The browser keeps the names that she has earned. Each tab keeps its own journey, with its morning, even
  before her first card. If the browser won't save, the page says so, and only that page has the journey.
- A new tab takes up the journey that moved last. Choosing a morning isn't a move, so it doesn't displace
  a journey that another tab has played.
- A tab shows its newest journey after Back, Forward or a reload. Back isn't promised in a window that a
  script opened, where it may show an older one.
- A finished saga can be shared as a link, `?saga=TRAIL`, and a copied link is the way to keep one.
- A linked saga offers "Try this morning", which asks first if the tab's journey has begun and isn't over.
  In a tab that has shown only the link, that's the journey that it would take up.
- Starting a new ant, as "Send out another ant" does, discards a finished saga without asking.
- Closing a tab loses its journey if another tab's has moved since. It also loses it if a second tab has
  taken that journey up and then started over.

### The almanac

- The **almanac** is a table of this browser's best homecoming on each morning, with 25 entries to a page.
  The best has the most crumbs, and then the most seconds to spare. In a tie, the older one stays.
- A journey is entered as she reaches the nest, whichever tab plays it. So elegies, linked sagas and
  journeys that ended before there was an almanac never count.
- Her saga says "A new best for this morning" in the tab that played it, until that's beaten. Otherwise it
  gives the best, if there is one.
- A damaged entry is dropped, and the rest stay.
- A browser has no lock on its storage, so if two tabs come home within a few milliseconds, one's entry
  could be lost.

## What is proved

Stet's compiler proves claims about the code, for every input. Run `stet prove` to check them. They are
about the rules, and stop where the page takes over. **What the page shows, which card a key or a click
plays, and what it saves and reads back are only tested.**

These are proved for every journey through any desert:

- **The route.** She turns back only after doing a deed at every place. She then meets the places in
  reverse order, unless you choose a shortcut that starts where she is and that one of her own deeds
  revealed. She never comes to a place twice on the way home.
- **The scenes.** A return scene is the early, ripe or late scene of the deed that she did at that place,
  by the seconds since she finished it. Nothing changes a deed, or its time, afterward.
- **The choices.** She's offered all of these, each in its turn, and nothing else: every deed of the place,
  every piece of the locust, every reply that leaves her a crumb, the plain road, every known shortcut
  from here, dropping any crumb but her last, and a wait for help if the shade will last. How long the
  shade lasts is only tested.
- **The costs.** A choice is accepted just when it's on offer at that cost, and the clock then moves by
  exactly that much. A refused choice changes nothing. She's caught just when the clock passes noon, and
  then nothing comes of the choice. How a cost is worked out, and so what a borrowed thing does for her,
  is only tested.
- **The cards' order.** At a place or the locust, no card costs less than the one before it. Sorting adds
  no card, loses none and changes no cost. It never swaps cards that cost the same, and moves none between
  places. Their order before sorting, such as that the road comes first, is only tested.
- **No dead ends.** Until the journey is over there's always a choice, and none is free, though it may be
  too late for any to get her home. A wait ends in a scene of help, and never after noon, though she may
  be too poor for that scene's best reply. On the way home she always has at least one crumb.
- **The warnings.** A card has a warning just when it leaves no way home. So while she can get home, some
  card has none, and a player who takes only those gets there. That a new ant can get home is only tested,
  on all 330 mornings.
- **Enter.** The card that's picked for Enter never loses an ant who could still get home. Enter gets its
  usual card, or none if that leaves no way home and another card leaves one. Which card is the usual one
  is only tested.
- **Her load.** It's what she has lifted and gathered, less what she has paid and dropped.
- **Her word.** It's kept at a place just when she finished a reply there that keeps it, so never where a
  shortcut passed by. She holds a borrowed thing until then.
- **Her name.** It follows from whether she got home, her load, and whether she settled every loan and
  promise or made none.
- **The saga.** Every deed is listed in order. Beside it is the scene that she faced when she replied, as
  help or trouble, and then her reply, unless noon cut that short. Nothing that she does later changes
  them. In a finished saga, a deed that she never came back to has its verse for that, and is neither help
  nor trouble.
- **The chart.** The bands along a place's row say whether she'd meet help or trouble there, for each
  second from the deed until just before noon. The second of noon itself has no band.

These are proved for every morning of the Sahara:

- **Trails.** No turn has more than nine cards, so a choice is one digit. Reading the trail that was
  written for a journey gives the same journey, on the same morning. That old trails keep their meaning,
  and that other forms of link are refused, are only tested.
- **The almanac.** Each entry is a real homecoming of its morning, with that journey's name, crumbs and
  seconds. It takes a homecoming just when that morning has no entry or a worse one, and no other
  morning's entry changes. Reading a saved almanac keeps each morning's best and invents nothing, however
  damaged its other lines are. Writing it out, and that the page hands it each of her homecomings and no
  others, are only tested.

Listing the choices and taking one are proved never to panic or loop forever. The other proofs say only
that an answer is right if one is given.

A trail from a save, a link or the almanac is **checked at run time**, by playing its digits through the
rules. It's dropped if one of them isn't a choice on offer.

## What is only tested

Run `stet test --scripts`. The page's tests need Chromium, and the scripts in test/ need Python too.

- **The mornings.** Each morning's order, seasons, shortcuts and deeds are held to the rules above. The
  words that depend on morning 1's order were found by reading them.
- **Morning 1.** No card on any of its 729 ways out has a warning, and nor does any piece of the locust.
  All 54 return scenes and all ten names can be reached. Over random journeys, a wait leaves a way home.
- **The cards' words.** Each card's price and notes are compared with what happens when it's played, over
  thousands of random journeys on random mornings. That covers what the borrowed things do, which cards
  their notes tell of, the figures in each hint, and the note that she'll be too poor to keep her word.
  Each deed's "Help if she's back…" is tried at every second of every morning.
- **The page.** Eight random journeys, in all five weathers, are played through on the page. They read
  back the cards, "No way home is left", the clock, the load, the chart and the saga's facing verses.
  Chosen journeys arrive a second either side of a season's turn and of noon. Her thread, the chart's
  figure for "the roads home", and the first journey above have examples.
- **Presses.** Chosen examples, with waits, ties and a warning among them, show that the cards lie in
  their order, and that a number key, a click, Tab and the preview go by it. Others show that a second
  press can't take a choice whose cost is unread, or one that a question covered. Stet would drop a held
  Enter's clicks anyway, so test/held_enter.py asks Chromium whether the page cancels each repeat.
- **The saga's words.** Each name's hint is checked against how it's earned. Over random journeys, an
  elegy's words and the end of her thread are held to a slow model of where noon caught her.
- **The pictures.** Random journeys check that each of the saga's pictures is of the right place and
  moment, as it's handed to the painter. The picture of a deed that she never came back to is held to a
  look that was matched to its verse by eye, and four of those are read from their pixels. So are one
  saga's landmarks and suns, each weather's sky, each piece of the locust, and the subject of each deed's
  outward picture. Most of the drawing was only checked by eye.
- **Saving.** Tests cover the browser's storage, up to three tabs at once, shared links, choosing a
  morning and the almanac's table.
- **Back and Forward.** Scripts try chosen and random ways through a tab's history, in a Chromium that
  keeps the pages that it leaves. None may undo a turn, or bring back a journey that was given up.

## The code

AGENTS.md says where a test goes. `stet release` writes the finished site to site/dist.

| In site/src | What it has |
|-|-|
| app.stet | The page's two screens: the game, and a linked saga |
| game.stet | Which journey a tab shows, and when it's saved |
| kept_pages.stet | The workaround that stops Back from showing an old journey in Chromium |
| honors.stet | The saved names, the saved almanac, and whether a journey is a new best |
| motion.stet | The pause in which a choice is acted out |
| questions.stet | The two questions, "Start over?" and "Try morning N?" |
| trail.stet | How a trail is written and read |
| almanac.stet | Which homecoming is each morning's best |
| rules/ | The rules for any desert, with no vars or views. Start at journey.stet. Beside it are the prices, the replay, the order of the cards, the search for a way home, where noon caught her, the saga, the chart's figures, the sun and the calendar |
| places/ | The Sahara: each place's deeds, scenes and verses, and how a morning lays them out |
| art/ | The canvas. staging.stet decides where things stand and how they look, plates.stet picks the saga's moments, and the rest paint them |
| views/presses.stet | Which key, click or tap plays a card. enter.stet, beside it, picks Enter's card |
| views/ | The turn and its cards' words, the gauges, the chart, the saga, the choice of a morning and the almanac's table |

Of Stet's ready-made parts, the page uses the look, dialog, shortcuts and, for the almanac,
extra/data_table. The facing verses aren't such a table, since they're a poem, with nothing to sort or
filter. A card's notes are printed on it and not in tooltips, so that they can be read on a touch screen
before choosing. The notices aren't toasts, because each has to stay beside its field: a link that's to be
copied by hand, or a morning that was refused.
