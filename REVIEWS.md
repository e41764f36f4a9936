# Reviews

The owner has settled every question below, and the bug is fixed. README.md says what holds today.

## 2027-01-09, at f45c97d

**No bug found.**

### What I tried

- **462 drawn games** of 4 to 9 rooms, with 100 players each, on the built page in Chromium, against a model of my own that tries everything. For three players in each, I checked every action and hint, the final standing and the step marked as the loss. I checked which moves were offered, and made 1,256 presses of "Make N remedies", some after remedies clicked by hand or "Show N more". Each press made its number, got its ticks and left a win, and one Undo took it back. It only departed from the first remedies where README.md says that it does.
- **The page:** a double click on the button, random steps among five groups on five unlike games, full storage, and getting a replaced game back by Undo and from its download.
- **Files** that were empty, cut short, or had an id twice or out of range, and names with markup and emoji.
- **Size:** the Pilgrimage with 8, 11 and 14 cakes, and games of up to 64 rooms with up to 29 dead ends.

### For the owner to decide

README.md allows each of these, or doesn't rule it out.

1. **The first remedy can make a game worse, and the button makes it unseen.** The Hall (the start) has an open door to the Yard, and one-way doors lead on to the Bridge and then the Shrine. The goal, in the Shrine, is obvious, and needs a key that's tucked away in the Hall. 73 of 100 win. A press moves the key to the Bridge, where players get just one look at it, and then 45 of 100 win. Compare does say that fewer won. In 5 of my 462 games, a press cost more than 15 winners in 100. Should "Make it two-way" come first when a move leaves the item behind another one-way door?
2. **Since the button came, the page can freeze for seconds during play.** Take 15 rooms in a row, joined by one-way doors, and then 49 more with open doors. The first 14 each have four plain items, and the last 49 each have an obvious puzzle. The goal, at the end, needs them all. The start also has five presents, each of which either of two puzzles there can use up. A group of 100 finds 28 dead ends. At 20× the page stops answering for up to 3.5 s at a time, against 0.3 s at 4e14b1a, and the run takes 73 s against 50 s. With 40 players the longest stop is 2.5 s. These are single runs in Chromium. The Pilgrimage with eight cakes has no such stops.
3. **A press overrides a move that you made under Design.** When the sample's first group has finished, put the matches in the Cottage. That cures their dead end, but the card gets no tick. "Make 5 remedies" then moves them to Island Beach, and the message doesn't say so. Undo brings them back.
4. **"Add a hint" can lead players into a trap.** The Hall (the start) has a plain knife, and an open door to the Cellar. "Jam the gears", in the Hall, uses up the knife, and "Cut the rope", in the Cellar, needs it. Both are obscure, and the goal, in the Hall, comes after both. "Jam the gears" is both a dead end and the worst bottleneck. With just its hint added, 69 of 100 lose, against 52. Its bottleneck's card gives no warning.
5. **Too many open risks leave nothing to act on.** In the Pilgrimage with 14 cakes, all 40 players lose, and the only card is "Cause not found", with no remedy. With 11 cakes, each has its card.
6. **The list of changes can tell of a rename that never happened.** Delete "Feed the cat" and add a puzzle. The list has five changes, starting with "“Feed the cat” is now “New puzzle”", and none says that a puzzle was removed.
7. **A second move of one item, clicked by hand, undoes the first.** With one-way doors from the start to East and to West, and a key to leave behind, "Move the key across" on one card takes the other card's tick, with no message.
8. **Saved groups that are cut short all go, with no message.** You've already accepted this.

## 2027-01-09, at ef75364

**One small bug, under Design.** I found no wrong verdict, card or figure.

### The bug

**Choosing one room by keyboard in "Add a door to…" can add doors to others too.**

- **Input:** on the sample, open the Lamp Room under Design. Tab to "Add a door to…" and type `cottage`, without opening the list.
- **Right answer:** one new door, to the Cottage, which is the only room that was named. Design then says 23 moves at best. That's what happens if you open the list first, type the same and press Enter.
- **What it did:** it added and saved two doors, to the Chapel and to the Cottage, and Design said 10 moves at best. The Chapel's door skips the boat, the seal and the tower's lock. Both doors show in the room's list, but one Undo takes back the Cottage's and leaves the Chapel's. Likewise, three presses of the down arrow added doors to the Market, the Tavern and the Graveyard.

### What I tried

All of it was on the released page, in Chromium on Linux, and away from what the review above covered.

- **Design's editors:** 1,074 random steps, with drags, deletions, names, doors, needs, Undo and Redo. After each, the saved draft and the open editor's fields matched a model of my own.
- **336 drawn games** of 5 to 18 rooms, with the look-ahead changed during the run, against a model that tries everything. From all 6,720 histories I recounted the bottlenecks' turns, "stuck on it" and Compare's table, and checked the step that each loss is blamed on. I rewound each story twice, and played through 6,634 ways to a win, checking their lengths and marked risks.
- **Players:** search, filters and sorting.
- **Saving:** two tabs, with an edit in one while a name is typed in the other, coming back by the Back button, blocked storage, and a killed browser. That lost the 20 seconds of edits before it, as README.md warns, and the older draft opened.
- **Files and screens:** a byte order mark, the same file twice, titles that can't be file names, and a phone's width with a swipe over Design's map.
- **Size:** 30 saved groups of 100, and 15 versions of the Pilgrimage with one-way doors, trades or up to 40 spare items. The slowest took 77 s at 20×, and the longest stop was 1 s.

### For the owner to decide

The eight above are still open. README.md allows each of these too, or doesn't rule it out.

1. **Compare can credit a change that has no effect on play.** On a fresh page, send in two groups of 100. Move the Lamp Room east, send in another 100, and dismiss group 3. Group 4 says "30% won, against 17% of group 2. More won, and this is unlikely to be luck", and its only change is "Rearranged the map". Should a game that plays the same count as the same version?
2. **A group that replaces a dismissed one has the same luck.** On a fresh page, send in a group, dismiss it and send in another. All three times that I did so, 15% won, 40% were stuck and 45% lost, with a typical win of 128 turns. Compare says "Each group has its own luck", so that looks like three results that agree.
3. **Design can call a game unknown that players have just won.** Take the Pilgrimage, and make the doors between its squares one-way. Leave nine gifts in act 1, and 20 hidden spare items about. In act 4, each gift is used up either by an obvious puzzle that the goal comes after, or by an obscure sale. 10 of 40 win, yet Design says "Whether it can be won is unknown". Nobody ends up as stuck, and 12 are unknown. With seven gifts, all is told. So choices like these fill the search sooner than README.md's 12 cakes suggest.
4. **Deleting a room moves what's in it to the start, with no message.** Delete the Jetty, and "Bribe the boatman" and "Rig the rowboat" are now solved in the Market. Only the map and the list of changes show it, and README.md doesn't give the rule.
5. **A misspelt field in a file is ignored.** Change `uses_up` to `usesUp` in the sample's download. It opens with no warning, and no puzzle uses anything up. This only matters if you edit files by hand.
6. **Putting a door back as it was can count as a change.** In the Jetty, set the way to the Market to "Only out", and then to "Both ways". The list of changes says "Rearranged the map", though no room has moved, and the next group plays version 2.
