# Reviews

## 2027-01-09, at f45c97d

**No bug found.**

### What I tried

- **462 drawn games** of 4 to 9 rooms, with 100 players each, on the built page in Chromium, against a model of my own that tries everything. For three players in each, I checked every action and hint, the final standing and the step marked as the loss. I checked which moves were offered, and made 1,256 presses of "Make N remedies", some after remedies clicked by hand or "Show N more". Each press made its number, got its ticks and left a win, and one Undo took it back. It only departed from the first remedies where README.md says that it does.
- **The page:** a double click on the button, random steps among five groups on five unlike games, full storage, and getting a replaced game back by Undo and from its download.
- **Files** that were empty, cut short, or had an id twice or out of range, and names with markup and emoji.
- **Size:** the Pilgrimage with 8, 11 and 14 cakes, and games of up to 64 rooms with up to 29 dead ends.

### For the owner to decide

README.md allows each of these, or doesn't rule it out.

1. **The first remedy can make a game worse, and the button makes it unseen.** The Hall (the start) has an open door to the Yard, and one-way doors lead on to the Bridge and then the Shrine. The goal, in the Shrine, is obvious, and needs a key that's tucked away in the Hall. 73 of 100 win. A press moves the key to the Bridge, where players get just one look at it, and then 45 of 100 win. Compare does say that fewer won. In 5 of my 462 games, a press cost more than 15 winners in 100. Should "Make it two-way" come first when a move leaves the item behind another one-way door?
2. **Since the button came, the page can freeze for seconds during play.** Take 15 rooms in a row, joined by one-way doors, and then 49 more with open doors. The first 14 each have four plain items, and the last 49 each have an obvious puzzle. The goal, at the end, needs them all. The start also has five presents, each of which either of two puzzles there can use up. A group of 100 finds 28 dead ends. At 20× the page stops answering for up to 3.5 s at a time, against 0.3 s at 4e14b1a, and the run takes 73 s against 50 s. With 40 players the longest stop is 2.5 s. These are single runs in Chromium. The Pilgrimage with eight cakes has no such stops.
3. **A press overrides a move that you made under Design.** When the sample's first group has finished, put the matches in the Cottage. That cures their dead end, but the card gets no tick. "Make 5 remedies" then moves them to Island Beach, and the message doesn't say so. Undo brings them back.
4. **"Add a hint" can lead players into a trap.** The Hall (the start) has a plain knife, and an open door to the Cellar. "Jam the gears", in the Hall, uses up the knife, and "Cut the rope", in the Cellar, needs it. Both are obscure, and the goal, in the Hall, comes after both. "Jam the gears" is both a dead end and the worst bottleneck. With just its hint added, 69 of 100 lose, against 52. Its bottleneck's card gives no warning.
5. **Too many open risks leave nothing to act on.** In the Pilgrimage with 14 cakes, all 40 players lose, and the only card is "Cause not found", with no remedy. With 11 cakes, each has its card.
6. **The list of changes can tell of a rename that never happened.** Delete "Feed the cat" and add a puzzle. The list has five changes, starting with "“Feed the cat” is now “New puzzle”", and none says that a puzzle was removed.
7. **A second move of one item, clicked by hand, undoes the first.** With one-way doors from the start to East and to West, and a key to leave behind, "Move the key across" on one card takes the other card's tick, with no message.
8. **Saved groups that are cut short all go, with no message.** You've already accepted this.
