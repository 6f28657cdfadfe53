# Last On, First Ashore

This is a game about running the car ferries of a small archipelago. You decide where the boats go and which boats to buy, and try to get the islanders where they want to be. The catch is that nobody can overtake on a car deck, so a boat with room to spare may still have to leave someone behind. The game is written in Stet, and is drawn in the browser by WebGPU.

## Starting it
Run this in the project's folder, and open http://127.0.0.1:8080 in a browser that has WebGPU.

```sh
stet run
```

## A first game
You begin with three boats, which are already at work. The panel beside the chart offers you a wedding party to carry from Harebell to Rowan, for 80 coins.

1. Within the first minute, press **Accept**. The card now says "Waiting at Harebell", and counts down twelve hours of the islands' time.
2. Press **Waiting at Harebell**. The view closes in, and you see a bus and three cars, each with a ring around it, drive down to the pier.
3. Press **Fast forward**, which is the double arrow at the top right. When the card says **Aboard Morag** or **Aboard Isla**, press that to follow the boat.
4. In under half a minute the party drives off at Rowan. A message says "Charter kept: the wedding from Harebell to Rowan arrived in time, and paid 80 coins.", and the card says "1 kept, 0 missed".

Press Escape to see the whole chart again. Thrift's pier opens on that first day, and no boat calls there until you send one.

## How to play
Each vehicle is the color of the island that it's bound for. A *round* is a circuit of islands, at which its boats call in order, again and again. Where rounds meet, vehicles can change boats, and one that's going to has a *dot* on its roof, in the color of the port where it will get off.

At each call, a *loader* goes down the queue and gives out the deck's lanes. A vehicle that it leaves behind wears a *badge* on the road. That's − if no lane had the length, and × if someone would have been trapped.

Each vehicle pays a fare when it arrives, and three outer piers open as the arrivals mount up. Days and nights pass, and fairs draw crowds. A *charter* is an offer of a fee for carrying a *party*, which is a few vehicles that sail together. Keep enough charters, and you win the Islands' Pennant.

- To draw a round, drag from island to island, or press "Draw a round" and pick them. Then choose a boat to work it.
- To add a boat to a round, redraw it or sell a boat, use the buttons on its card in the panel.
- Tap a boat to follow it, or an island to see who's waiting there and why.
- To move the chart, drag the sea, or Tab to the chart and use the arrow keys. Scroll or pinch to zoom. Moving or zooming stops following a boat.
- "How to play", at the foot of the panel, lists the keys.

## The rules
These add to the brief in SPEC.md, and this is their only record. A rule that begins in **bold** is proved, to the end of its paragraph. The others are only tested.

### Boats and rounds
- A boat with one ramp turns and backs in, so its last on are first ashore. A boat with two never turns. It comes in with each end by turns, so those for the next port drive through, and those for the one after back off.
- Boats use a berth one at a time. They edge away from each other, and spread out while they wait. No part of a hull is ever drawn on an island, a headland or a skerry.
- A boat that's sold, or whose round is redrawn, first makes the calls that it has promised, however long they take. Nobody who boards after a redraw causes an extra call off the new round.
- **A boat that's being sold takes nobody on,** and doesn't go until it's empty.
- **There are never more than ten boats.**
- A boat sells for what it cost, and a sale can't be undone.
- **No round ends unless you've confirmed it.** Only selling its last boat ends a round, and the page only does that after a yes in a dialog. Boats that are being sold don't count as a round's boats.
- Until you confirm, that boat works as usual. Any other sale takes one press.

### Who takes which boat
- **A boat that will call at a vehicle's own island is going its way,** even if this pier or that island is on no round. If the vehicle sails, it gets off at the first call there.
- **Other vehicles take the fewest boats that the rounds allow.** A boat is going their way just when some port of its round would leave them with one boat fewer to take, and it only takes them to such a port. If the rounds lead to a vehicle's island at all, some round at its pier has such a port.
- Of several ports that are as good, a vehicle changes at the first. It joins the back of the queue there as a newcomer, even if the road is full.
- A boat's call at a pier that's off its round isn't counted as a way to travel. So there it only takes a vehicle to change boats at a port that's exactly one boat nearer by the rounds, even if another would save two. If the pier is on no round at all, it takes nobody to change boats, even with room to spare, and they wait until a round calls there again.

### Loading
- **Everyone but a party queues in the order in which they came.** Nobody leaves a queue except by boat.
- **A vehicle is left behind once a boat that's going its way has refused it.** From then on, nobody gets ahead of it in that queue.
- **Those behind only get the room that's left.** Whether a vehicle sails, and in which lane, never depends on those behind it, unless they're in its own party. So a vehicle on its own is never left while one from behind sails that's bound for the same island and is at least as long.
- **Nobody is left behind without a reason.** A vehicle that's on its own, and going the boat's way, sails if at its turn some lane has the length, and everyone in that lane could still drive off with it parked by the ramp. Otherwise it's given the true reason.
- **Nobody who has a lane loses it, or is moved to another.**
- The loader chooses who sails in the order of the queue, and then calls them aboard in the order that the lanes need.
- Being considered first doesn't promise a place. A short vehicle may sail while a longer one that's ahead of it is left, and several boats in a row may come in too full for the one at the front. Nothing limits how long it can be left behind.

### Who stays home
- **Islanders stay home for just three reasons.** The road is full, at their own pier or at one where they might change boats. Or 400 vehicles are already traveling. Or no round can take them, and two are already waiting for the same island. It's judged once, by the rounds as they are when they would set out.
- **They might change boats wherever some journey by the fewest boats does,** whether that's its first change or a later one. Someone who needs one boat, or whom no round can take, has no such pier.
- While a road is full, its pier's card says whom that keeps at home. If no round can take a vehicle that's waiting, the card says that too, even if the vehicle also has a badge.
- When the limit on travelers keeps someone home, the panel says so, until it has kept nobody home for ten seconds of the world's time. The limit isn't blamed for someone who would have stayed home anyway.

### Charters
| Occasion | Its party, in order | Fee |
|-|-|-|
| Wedding | bus, three cars | 80 |
| Sheep sale | three trucks | 120 |
| Funfair | two trucks, two campers, van | 160 |
| Road gang | four trucks | 200 |

- A game opens with the wedding on offer. At each 06:00 after that, unless a charter is under way, a random charter between two open piers replaces any old offer.
- **An offer can be accepted unless one of three things stands in its way.** The rounds don't lead there, or a full road would keep an islander on that trip at home, or the party would take the travelers over their limit. Then nothing changes, and nobody is counted as staying home.
- The panel gives the first of those reasons that applies. A party that no boat in the fleet could take can still be accepted.
- **A party that's accepted joins its queue at once, and is *waved up* it.** It goes to the front, whole and in order, unless someone there has been left behind. Then it goes just behind the last of those, wherever they're bound. Everyone else keeps their order.
- A party is only waved up as it joins a queue. A boat that's already loading sails with just those whom she has called.
- On the road, a party drives past the queue on the other side, and pulls in once those behind have backed up to make room. While anyone who has been called aboard has yet to pull out, nobody backs up, and the party doesn't leave the village.
- **Until its time is up, a boat takes all of a party or none of it.** The party queues with nobody between, takes one turn, and gets off at one call. Nobody else ever shares a turn or waits in a village.
- **A party is only left if there's no way to park it all,** beside those who have lanes already, with nobody trapped. It then keeps its place, and its reason is × if there's a way by length alone, and otherwise −. Those behind are considered as usual.
- Where a party changes boats, its vehicles wait in the village for the last of them. They count as traveling there, but not as waiting. Then they join the queue together and are waved up it, even if the road is full.
- **A charter is kept if all its party arrives within twelve hours,** and the fee is then paid once, on top of the fares. Otherwise it's missed when the time is up. Nobody is waved up after that, and those in a queue keep their places. Nothing else ends a charter, so it can't be canceled.
- A vehicle has arrived when it reaches the village on its own island. When a charter is missed, its vehicles carry on singly from where they are. Those that aren't queuing yet join the back of any queue, beginning with those in a village.
- A party's vehicles have turquoise rings until its charter ends. A message tells of each 06:00 offer, each outcome and the pennant. The opening offer has none, since it's in the panel from the start.
- The seventh charter that's kept wins the Islands' Pennant, which every boat then flies, and the game goes on.

### The page
- An island's headlands and pier count as that island, for taps and drags. A skerry belongs to no island. A tap that just misses a boat still picks her, unless it's on an island's land.
- Only finishing or canceling ends a round that you're drawing. When you begin one, and each time that its islands change, the panel scrolls to show its card from the top, with as much of the rest as fits. In between, the panel stays where it's put. The notice about too many travelers never covers that card.
- A Sell button only moves because of something that you did, however the panel is scrolled. So the charters' card is always the same height, and when something goes from the panel's end, it may leave a blank space until you scroll back.
- Each dialog opens at its title, and a pier's card can be read to its end on a small screen.
- The game has no end, and isn't saved. A reload starts it again from the same morning. Once you've started or redrawn a round, bought or sold a boat, or accepted a charter, the browser asks before the page is reloaded, closed or left. The words are the browser's own, and a phone may not ask.

## What's proved
The rules in bold hold in every game, whatever the player orders, and so do these. `stet prove` checks them all.

- **The vehicles in a lane never exceed its length.**
- **Nobody is parked where they would block another.** At each call, all who are booked to that port get off, and they're the ones nearest to the ramp. Nobody gets off at any other port, even if the round is redrawn, and nobody stays aboard at their own island.
- **Nobody is lost or copied.** Everyone who sets out is in exactly one place until they reach their own island. The player's orders never touch a deck.
- **The road agrees with the queue.** It has just those who are queuing or being called aboard, and each is given the loader's own answer. Those who are given a badge are just those who count as left behind.
- **The money adds up.** The coins and the prices of the boats together grow by just the fares of those who arrive and the fees of the charters that are kept.

The proofs don't say that anything ever happens, or that the game never stops with an error. That a boat has a next call to sail to is checked as the game runs. They take as given the lengths of vehicles and lanes, which end is ashore at each call, prices, fares, each party's vehicles and fee, and when a road counts as full. They say nothing about what's drawn, and don't stop the page from replacing one game with another.

## What's only tested
`stet test --scripts` runs the tests, some of them in Chromium. Besides the rules that aren't in bold, they cover these things.

- A boat makes its round's calls in order, berths with the right ramp ashore, loads and leaves.
- Buying, selling and redrawing change just the boat or round that was named. Every round has a boat, and every boat can always be emptied and sold.
- The loader keeps each port's vehicles together while there are lanes to spare.
- Vehicles on the road settle nose to tail. A party has its place in the queue before it has driven there.
- Demand follows the hour and the fairs, and the outer piers open in turn.
- While the rounds stay the same, nobody ends up changing boats where the road was full when they set out. One Otter to the outer islands keeps Harebell's queue under 400 m for ten days.
- The panel, the cards, the dialogs and the messages say the right things, and the first game goes as it's shown above.
- The picture follows the rules, so vehicles stand within their lanes, and badges give the loader's reason. The tests look in it for the sea, land, piers, rounds, boats, wakes, vehicles, dots, badges, rings and lamps.

## Limits
- In a crowded sound, one boat can pass through another. Two decks haven't been seen to overlap for as long as ten seconds, but that's only measured, and nothing in the game enforces it.
- A boat that's caught behind a headland may, rarely, be seen to jump.
- Vehicles that are driving aboard may briefly overlap in the picture. A party that's still passing shares their side of the road, so it can be seen to drive through them for up to about three seconds. That changes nothing in the queue or on deck.
- The gulls, sheep, whale and bunting have only been looked for by eye, and frames have only been drawn by a software GPU.

## The code
The code is in site/src, where each folder builds on those above it in this table. The claims are in rules and world, whose lemmas are in their proofs folders. The one about confirming a sale is in app.stet.

| Folder | What's there |
|-|-|
| rules | Lanes, decks, queues, the loader and rounds, all in whole numbers. Start with lane.stet, and then `Queue.load` |
| chart | The islands, their coasts, roads and sea courses, which never change |
| world | Boats, piers, traffic and money, as time passes. helm.stet keeps boats apart and off the land |
| paint | The shaders, and the shapes that everything is drawn with |
| page | The panel, the camera and the player's input |

A module's tests are beside it, and helpers.tests has what a folder's tests share. The tests that read the picture's pixels are in app.tests. The pennant and the limit on travelers take days to reach, so the scripts in test/ look for them in a copy of the page that has lower numbers.

The page uses Stet's look, icons, dialog, toasts, tooltips, shortcuts, extra/gestures, and the buttons of extra/zoomable. It leaves out these parts:
- extra/zoomable's frame scales markup, and the canvas has to be drawn again at each scale to stay sharp.
- extra/sortable could order a round's ports, but drawing them on the chart is the game.
- extra/data_table, tabs and menus would hide or flatten the deck plans, which are meant to be seen together.
- extra/panes would let the panel be resized, but its plans are drawn to one fixed scale.
