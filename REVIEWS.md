# Reviews

## 2027-01-09, at 6fe10e4
One bug, which is only in the picture. Nothing was found wrong with the loading, the queues, the charters or the money.

### Bug: a boat that's waiting for a berth can ride up on the land
- **Input.** Give no orders until Day 7, 12:00, when there are 2,373 coins. Pause, add seven Selkies to round 2, and follow Sorcha until Day 8, 00:00. To get just that moment in a page test, start from `open_paused()` in app.tests, and fast forward for 1,637 frames before buying and 133 after.
- **Right answer.** She stays on the water. README.md says that boats "keep off the land".
- **What it did.** While she was "Waiting off Harebell", her bow and wheelhouse were drawn on Harebell's grass, up against a house in the village. The bow was about 5 m inland. She then slid off and carried on.
- **How often.** Buying those boats at 30 moments of Day 7, some bow went over 3 m inland within two days in 21. In 100 games with ten mixed boats on random rounds, some hull went over 2 m inland in 29, and the worst was a Selkie's, by 11 m. It lasts a few seconds, and nearly all that I looked at were off Harebell. In six games with seven boats it stayed under 1 m, and in six with five it didn't happen.

### For the owner to decide
README.md names each of these, so they aren't counted as bugs.
- **A boat can still sail without a party because cars took the lanes.** Fifteen cars for Samphire wait at Harebell, and none has been left behind. Behind them is one truck for Rowan, which Morag has left. A sheep sale for Samphire is accepted, and goes behind all sixteen. The Otter takes the fifteen cars and leaves the party, though the truck never wanted that boat. In 16 crowded games, parties that found a queue reached its front 45 times in 303, and passed nobody 27 times. Should the rule about newcomers hold a party behind those who want another boat?
- **Being left behind can last for days.** With one Puffin on Heather, Samphire, Yarrow, Thrift, a bus at Yarrow was left by ten sailings in a row, from Day 7 to Day 10.
- **A party and those who are boarding can be seen to drive through each other.** Accepting the opening wedding at 88 moments, that went on for over a second in 12, and for 2.9 s at the worst. It's only in the picture, and the wedding was kept every time.

### What was tried
- **Whole games,** of 10 to 20 days, with charters accepted and boats bought, sold and redrawn at random, in steps from 7 ms to 0.1 s. The proved rules were checked from outside: no lane was overfull, nobody was trapped, lost or carried past their island, nobody passed a vehicle that was left behind, no party was split, and the money added up. No boat got stuck, and no two decks overlapped for as long as 4 s.
- **Waving up,** with each party, on all seven roads, past standing and moving queues. After twenty seconds everyone had pulled in, and no vehicle stood on another.
- **The page, in Chromium,** at a laptop's size and a phone's: double clicks on Sell, Accept, a boat to buy and "Use this round", a double tap and a held Enter on Sell, keys while a dialog is open, a hidden tab and a lost GPU during a charter, 300 random steps, and four days of deck plans read back against their lanes.
- **Not tried:** a real GPU or phone.

## 2027-01-09, a second look, at f7f7b1a
This looked where the first didn't: a panel that's scrolled, fingers, other screens, ordinary traffic on the roads, and very long games. It found five bugs, all in the page or the picture, and saw each in Chromium. Nothing was found wrong with the rules. The boat that rides up on the land wasn't tried again.

### Bug 1: the Sell buttons move by themselves, so a press can sell the wrong boat
- **Input.** In a window of 1240 × 700, fast forward for a minute and pause. Add four Puffins to round 2, and sell Isla and Effie. Press Play, scroll the panel to its end, and rest the pointer on Una's Sell button. Press it just as Effie goes from "Finishing their last calls", about two seconds later.
- **Right answer.** Una is sold. A sale takes one press and can't be undone, and README.md fixes the height of the charters' card just so that no Sell button moves.
- **What it did.** Every boat dropped by 64 px, which is exactly one row, and Catriona was sold with no question. Una stayed on her round. If the boat that goes is the only one being sold, they drop by 113 px. The price comes back, so no coins are lost.

### Bug 2: on a phone, the card for drawing a round can open out of sight
- **Input.** On a touch screen of 390 × 664, start a game, scroll down to round 2, and tap its Redraw. Then tap Rowan and Samphire. Or scroll the panel to its end, and drag from Rowan to Samphire.
- **Right answer.** The panel shows the round's card, since that has the only hint, the only Cancel, and "Use this round" or the boats to choose from.
- **What it did.** The rounds vanished, and the panel showed just the charters and "Tap a boat or an island to watch it", which isn't true while a round is being drawn. The whole card was above the top of the panel, and stayed there as the islands were picked. The new course is drawn on the chart, but nothing says that it's unfinished, or that there's more to scroll up to.
- **Where.** The card was wholly hidden at 375 × 667 and 360 × 640 too, and nearly so at 412 × 780. It was in sight on a laptop.

### Bug 3: "How to play" opens at its end
- **Input.** On a touch screen of 390 × 664, tap "How to play".
- **Right answer.** It opens at its title, since the first paragraph is the one that says how to play.
- **What it did.** It opened scrolled to the bottom, on "A charter is a party…" and the list of keys. The title and the first three paragraphs were out of sight. A laptop's window of 1280 × 590 loses the title and the first paragraph, and one of 1240 × 700 loses nothing.

### Bug 4: most headlands don't count as their island
- **Input.** In a new game, tap the sheep on the headland to the southwest of Samphire. Then drag from there to Harebell. That's (71, 569) on the canvas, in a window of 1240 × 700.
- **Right answer.** Samphire's card opens, and the drag draws a round. README.md says to tap an island, or drag from island to island, and the picture shows this as one piece of land.
- **What it did.** The tap opened nothing, and the drag moved the chart by 355 px, as one on the sea does. A tap in the middle of nine of the fourteen headlands opened no card.

### Bug 5: vehicles that are boarding drive on top of each other, with no party about
- **Input.** Give no orders, and watch Morag load at Harebell on Day 1 at 19:00. In a page test, that's `open_paused()` and then 123 frames of fast forward.
- **Right answer.** They drive down in single file. README.md only allows for vehicles overlapping while a party is passing.
- **What it did.** A van and a car went down the road to the pier with one covering a third of the other. In seven days with no orders, 22 pairs overlapped by over 1 m for a second or more, while 918 vehicles arrived. With a Narwhal added, one pair overlapped by over 2 m. It's only in the picture.

### What else was tried
- **A game of 120 days** with random orders, in which 35,619 vehicles arrived, and games of four days in the steps of a 240 Hz and a 360 Hz screen. Nothing panicked, nobody was lost, and no boat got stuck.
- **The worst crowds:** ten boats of each model between every pair of piers, and ten on rounds that all meet at one pier. No two decks overlapped for more than 4.3 s.
- **"Nobody leaves a queue except by boat."** Effie was sold at 60 moments of the first six days, and those whom that stranded never kept Harebell's road full for good.
- **Fingers:** a pinch that begins on two islands, a second finger during a drag, a touch that's canceled, and turning the phone while drawing.
- **Screens:** dark mode, reduced motion, pixel ratios of 1.5 and 2, and widths from 360 to 2560 px.
- **Not tried:** a real GPU or phone, a screen reader, or any browser but Chromium.
