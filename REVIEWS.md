# Reviews

## 2027-01-09, at 6fe10e4
One bug, which is only in the picture. Nothing was found wrong with the loading, the queues, the charters or the money.

### Bug: a boat that's waiting for a berth can ride up on the land
- **Input.** Give no orders until Day 7, 12:00, when there are 2,373 coins. Pause, add seven Selkies to round 2, and follow Sorcha until Day 8, 00:00. To get just that moment in a page test, start from `open_paused()` in app.tests, and fast forward for 1,637 frames before buying and 133 after.
- **Right answer.** She stays on the water. README.md says that boats "keep off the land".
- **What it did.** While she was "Waiting off Harebell", her bow and wheelhouse were drawn on Harebell's grass, up against a house in the village. The bow was about 5 m inland. She then slid off and carried on.
- **How often.** Buying those boats at 30 moments of Day 7, some bow went over 3 m inland within two days in 21. In 100 games with ten mixed boats on random rounds, some hull went over 2 m inland in 29, and the worst was a Selkie's, by 11 m. It lasts a few seconds, and nearly all that I looked at were off Harebell. In six games with seven boats it stayed under 1 m, and in six with five it didn't happen.

### For the owner to decide
README.md names each of these, so they aren't counted as bugs.
- **A boat can still sail without a party because cars took the lanes.** Fifteen cars for Samphire wait at Harebell, and none has been left behind. Behind them is one truck for Rowan, which Morag has left. A sheep sale for Samphire is accepted, and goes behind all sixteen. The Otter takes the fifteen cars and leaves the party, though the truck never wanted that boat. In 16 crowded games, parties that found a queue reached its front 45 times in 303, and passed nobody 27 times. Should the rule about newcomers hold a party behind those who want another boat?
- **Being left behind can last for days.** With one Puffin on Heather, Samphire, Yarrow, Thrift, a bus at Yarrow was left by ten sailings in a row, from Day 7 to Day 10.
- **A party and those who are boarding can be seen to drive through each other.** Accepting the opening wedding at 88 moments, that went on for over a second in 12, and for 2.9 s at the worst. It's only in the picture, and the wedding was kept every time.

### What was tried
- **Whole games,** of 10 to 20 days, with charters accepted and boats bought, sold and redrawn at random, in steps from 7 ms to 0.1 s. The proved rules were checked from outside: no lane was overfull, nobody was trapped, lost or carried past their island, nobody passed a vehicle that was left behind, no party was split, and the money added up. No boat got stuck, and no two decks overlapped for as long as 4 s.
- **Waving up,** with each party, on all seven roads, past standing and moving queues. After twenty seconds everyone had pulled in, and no vehicle stood on another.
- **The page, in Chromium,** at a laptop's size and a phone's: double clicks on Sell, Accept, a boat to buy and "Use this round", a double tap and a held Enter on Sell, keys while a dialog is open, a hidden tab and a lost GPU during a charter, 300 random steps, and four days of deck plans read back against their lanes.
- **Not tried:** a real GPU or phone.
