# Last On, First Ashore

Car ferries in a small archipelago, written in Stet and drawn in the browser by WebGPU. Each vehicle is the color of the island that it's bound for. Nobody can overtake in a deck lane, so at each pier a loader packs the queue in port order, and those who don't fit trail back up the island's road. Days and nights pass, fairs draw crowds, and three outer piers open as more vehicles arrive.

- **Drag from island to island** to draw a round, or press "Draw a round" and pick them. Then choose a boat, with a ramp at one end or at both.
- **Tap a boat** to follow it, or **an island** to see who's waiting there and why.
- **Drag the sea** to move the chart, or Tab to it and use the arrow keys. Scroll or pinch to zoom. Moving or zooming stops following a boat.
- **Spend the fares** on more boats, redraw rounds, or sell boats. "How to play" lists the keys.
- **Accept a charter** in the panel, and get its whole party there within twelve hours. Keep seven to win the Islands' Pennant.

```sh
stet run      # serves it at http://127.0.0.1:8080
stet prove    # proves the claims
stet test     # runs the tests, some of them in Chromium
```

## What's proved
These hold in every game, whatever the player orders. The claims are in site/src/rules and site/src/world, apart from the one about confirming a sale, which is in site/src/app.stet.

On deck:
- **The vehicles in a lane never exceed its length.**
- **Nobody is parked where they would block another.** At each call, all who are booked to that port get off, and they're the ones nearest to the ramp. Nobody gets off at any other port, even if the round is redrawn.
- **No vehicle stays aboard when its boat calls at its own island.**

At the pier:
- **A boat that will call at a vehicle's own island is going its way,** whatever the rounds are. If the vehicle sails, it gets off at the first call there.
- **Other vehicles take the fewest boats that the rounds allow.** A boat is going their way just when some port of its round would leave them with one boat fewer to take, and it only takes them to such a port. If the rounds lead to a vehicle's island at all, some round at its pier has such a port.
- **Anyone left behind is considered ahead of newcomers.** Once a boat that's going its way has refused a vehicle, nobody gets ahead of it in that queue, not even a party. Apart from parties, everyone queues in the order in which they came.
- **Those behind only get the room that's left.** Whether a vehicle sails, and in which lane, never depends on those behind it, unless they're in its own party. So a vehicle on its own is never left while one from behind sails that's bound for the same island and is at least as long.
- **Nobody is left behind without a reason.** A vehicle that's on its own, and going the boat's way, sails if at its turn some lane has the length, and everyone in that lane could still drive off with it parked by the ramp. Otherwise it's given the true reason.
- **The road has just those who are queuing or being called aboard,** and each is given the loader's own answer. Where they stand on the road is only tested, and a party has its place in the queue before it has driven there.

For charters:
- **A charter can be accepted just when nothing stands in its way.** The rounds have to lead there, the road mustn't be full where the party starts or might change boats, and at most 400 may then be traveling. The party that was offered is waved up its queue, and has twelve hours. Otherwise nothing changes.
- **A party that's waved up stays whole, and leaves the others in their order.** It goes to the front, or else just behind the last who was left behind, even if they want another boat. Nobody is waved up once the time is up, and those in a queue then keep their places.
- **Nobody who has been given a lane loses it to a party.**
- **Until its time is up, a boat takes all of a party or none of it.** The party queues with nobody between, takes one turn, and gets off at one call. Nobody else ever shares a turn or waits in a village.
- **A party is only left if there's no way to park it all,** beside those who have lanes already, with nobody trapped. Then it's all given the true reason. Nobody is moved to another lane to make room.
- **A fee is paid once, and only for a charter that's kept.** It's kept if all its party arrives in time, and missed when the time is up. Nothing else ends it.

Across the islands:
- **Nobody is lost or copied.** Everyone who sets out is in exactly one place until they reach their own island. The player's orders never touch a deck. A boat that's being sold takes nobody on, and doesn't go until it's empty.
- **Islanders stay home for just three reasons.** The road is full, at their own pier or at one where they might change boats. Or 400 are traveling. Or no round can take them, and two are already waiting for the same island. It's judged as they set out, so they may still meet a road that fills up later.
- **No round ends unless the player has confirmed it.** Only selling its last boat ends a round, and the page only does that after a yes in a dialog. What the dialog says is only tested.
- **The money adds up.** The coins and the prices of the boats together grow by just the fares of those who arrive and the fees of the charters that are kept. There are never more than ten boats.

Where the proofs stop:
- They don't say that anything ever happens, or that the game never stops with an error. That a boat reaches its pier, loads there and leaves is only tested, and that it has a next call to sail to is checked as the game runs.
- They don't limit how long anyone waits. A vehicle that's considered first can be left again and again, by boats that come in too full.
- They take these as given: the lengths of vehicles and lanes, which end is ashore at each call, prices, fares, each party's vehicles and fee, and when a road counts as full.
- They say nothing about what's drawn, and don't stop the page from replacing one game with another.

## What's only tested
- That a boat makes its round's calls in order, that a vehicle changes boats at the first of several places that are as good, and which lanes the loader prefers.
- That buying, selling and redrawing change just the boat or round that was named, that every round has a boat, and that boats can always be emptied and sold, whatever the player orders.
- That a vehicle which boards after a redraw never causes an extra call off the new round. It's only proved that each plan keeps no such call beyond the last that someone aboard is waiting for.
- That boats use a berth one at a time, and berth with the right ramp ashore.
- That no part of any hull is drawn on an island, a headland or a skerry, whatever the player orders.
- That two boats' decks never overlap for as long as ten seconds. Boats edge away from each other, and spread out while they wait for a berth, but in a crowded sound one can still pass through another.
- Demand, fairs and the opening of piers.
- When charters are offered and which, that a game in which none is accepted goes as it did without them, and that a party leaves a village as soon as its last vehicle gets there.
- That those whom a party may not pass are just those who wear − or ×.
- That a party is seen to drive past the queue, that those behind make room, and that all then settle nose to tail.
- What the charters' card and messages say, and that just a party's vehicles have rings.
- That no Sell button moves while the player does nothing, that the card of a round that's being drawn comes into sight, and that each dialog opens at its title.
- When the pennant is won. test/pennant.sh looks for it in a copy of the page where one charter is enough.
- That while the rounds stay the same, nobody ends up changing boats where the road was full when they set out, and that one Otter to the outer islands keeps Harebell's queue under 400 m for ten days.
- When the notice about too many travelers comes and goes. test/limit_notice.sh reads it back from a copy of the page that has a lower limit.
- When the browser asks before the page is left. The words are the browser's own, and a phone may not ask.
- That a tap picks the boat that's under it, that all of an island's land counts as that island, that only finishing or canceling ends a round that's being drawn, and that piers' cards can be read on small screens.
- That the picture follows the rules: that vehicles stand within their lanes, and that badges and piers' cards give the loader's reason. site/src/app.tests looks in the picture for the sea, land, piers, rounds, boats, wakes, vehicles, dots, badges, rings and lamps. The gulls, sheep, whale and bunting have only been looked for by eye.

Vehicles that are driving aboard may briefly overlap in the picture, with or without a party. A party that's still passing shares their side of the road, so it can be seen to drive through them for up to about three seconds. That changes nothing in the queue or on deck.

Frames have only been drawn by a software GPU.

## What the brief left open
- A boat with one ramp turns and backs in, so its last on are first ashore. A boat with two never turns. It comes in with each end by turns, so those for the next port drive through, and those for the one after back off.
- The loader chooses who sails in the order of the queue, and then calls them aboard in the order that the lanes need. Those who are aboard already are never moved to another lane.
- A short vehicle may sail while a longer one that's ahead of it is left. Being considered first doesn't promise a place, and on a long round, several boats in a row may come in too full for the vehicle at the front. Nothing limits how long a vehicle can be left behind.
- A boat that's going to call at a vehicle's own island is going its way, even if this pier or that island is on no round. The vehicle sails straight there, with no dot on its roof, or is left behind with the usual badge. Other vehicles go by the rounds, and take the fewest boats that they can. One that changes boats joins the next queue as a newcomer.
- A boat's call at a pier that's off its round isn't counted as a way to travel. So there it only takes a vehicle to change boats at a port that's exactly one boat nearer by the rounds, even if another would save two. If the pier is on no round at all, it takes nobody to change boats, even with room to spare, and they wait until a round calls there again.
- If no round can take a vehicle, its pier's card says so, even if it also has a badge from a boat that left it behind.
- Nobody leaves a queue except by boat. Islanders stay home if their road is full, if the road is full at a pier where they might change boats, if 400 vehicles are already traveling, or if no round can take them and two are already waiting for the same island.
- They might change boats at any pier where some journey by the fewest boats changes, whether that's its first change or a later one. Someone who needs one boat, or whom no round can take, has no such pier. It's judged once, by the rounds as they are when they would set out. After that they carry on, and join the back of the queue where they change, even if its road is full. While a road is full, its pier's card says whom that keeps at home.
- When the limit of 400 keeps someone home, the panel says so, until it has kept nobody home for ten seconds of the world's time. Someone who would have stayed home anyway, as for a full road, isn't counted as kept by the limit.
- A boat that's sold, or whose round is redrawn, first makes the calls that it has promised. One that's being sold takes nobody on. A boat sells for what it cost, and the fleet is limited to ten. A sale can't be undone.
- Selling a round's last boat ends that round, so a dialog asks first, and she works as usual until the player confirms. Boats that are being sold don't count as a round's boats. Any other sale takes one press.
- A Sell button only moves because of something that the player did, however the panel is scrolled. So when something goes from the panel's end, it may leave a blank space, until the player scrolls back.
- When the player begins to draw a round, and each time that its islands change, the panel scrolls to show its card from the top, with as much of the rest as fits. In between, the panel stays where it's put. The notice about too many travelers never covers that card.
- An island's headlands and pier count as that island, for taps and drags. A skerry belongs to no island. A tap that just misses a boat still picks her, unless it's on an island's land.
- The game has no end, and isn't saved. A reload starts it again from the same morning. Once the player has started or redrawn a round, bought or sold a boat, or accepted a charter, the browser asks before the page is reloaded, closed or left.

## Charters
A charter is a party that sails together or not at all.

| Party | Vehicles, in order | Fee |
|-|-|-|
| Wedding | bus, three cars | 80 |
| Sheep sale | three trucks | 120 |
| Funfair | two trucks, two campers, van | 160 |
| Road gang | four trucks | 200 |

- A game opens with a wedding from Harebell to Rowan on offer. At each 06:00 after that, unless a charter is under way, a random party between two open piers replaces any old offer. A game in which nothing is accepted goes just as it would without them.
- An offer can't be accepted if the rounds don't lead there, if a full road would keep an islander on that trip at home, or if more than 400 would then be traveling. The panel gives the first of those reasons that applies. A party that's turned down isn't counted as staying home. One that no boat in the fleet could take can still be accepted.
- The party joins its queue at once, and is waved up it, together and in the table's order. It goes to the front, unless someone there has been left behind, with − or ×. The brief puts them ahead of newcomers, so the party then goes just behind the last of them, wherever they're bound. Everyone else keeps their order. Someone who has only seen boats that weren't going their way hasn't been left behind, and can be passed.
- It has its new place at once, and is only waved up as it joins. A boat that's already loading sails with just those whom she has called.
- On the road, it drives past the queue on the other side, and pulls in once those behind have backed up to make room. While anyone who has been called aboard has yet to pull out, nobody backs up, and the party doesn't leave the village.
- It takes one turn at the loader. It sails if there's any way to give all its vehicles lanes, beside those who have lanes already, with nobody trapped. Otherwise it's all left, and keeps its place, with × if there's a way by length alone, and otherwise −. Those behind are considered as usual.
- Where it changes boats, its vehicles wait in the village for the last of them. Then they join the queue together, and are waved up it in the same way, even if the road is full. While they're in the village they count as traveling, but not as waiting.
- It's kept if its last vehicle reaches the village on its own island within twelve of the world's hours, and the fee is then paid on top of the fares. Otherwise it's missed when the time is up. Its vehicles then carry on singly from where they are. Those in a queue keep their places, and the rest join the back of any queue, beginning with those in a village. A charter can't be canceled.
- The seventh that's kept wins the Islands' Pennant, which every boat then flies, and the game goes on.
- A party's vehicles have a turquoise ring around them until the charter ends. A message tells of each 06:00 offer, each outcome and the pennant. The opening offer has none, since it's in the panel from the start.
- The panel's card for charters is always the same height, so that it never moves a Sell button.

## The code
It's in site/src. Each folder builds on those above it. The lemmas for rules and world are in their proofs folders.

| Folder | What's there |
|-|-|
| rules | Lanes, decks, queues, the loader and rounds, all in whole numbers. Start with lane.stet |
| chart | The islands, their coasts, roads and sea courses, which never change |
| world | Boats, piers, traffic and money, as time passes |
| paint | The shaders, and the shapes that everything is drawn with |
| page | The panel, the camera and the player's input |

The page uses Stet's look, icons, dialog, toasts, tooltips, shortcuts, extra/gestures, and the buttons of extra/zoomable. It leaves out these parts:
- extra/zoomable's frame scales markup, and the canvas has to be drawn again at each scale to stay sharp.
- extra/sortable could order a round's ports, but drawing them on the chart is the game.
- extra/data_table, tabs and menus would hide or flatten the deck plans, which are meant to be seen together.
- extra/panes would let the panel be resized, but its plans are drawn to one fixed scale.
