# Playtesters Who Never Tire

A console for people who make adventure games. A crowd of simulated players wanders your game, overlooking items, missing clues, trying combinations and losing patience. A search looks ahead of each one, to tell those who are **merely stuck** from those who **can no longer win**.

It's a web page with no server, written in Stet. Stet's pages are experimental, and this one has only been tried in Chromium.

    stet run --watch    # serves it at http://127.0.0.1:8080 (needs Node 22.15 or later)
    stet test           # runs the tests
    stet prove          # proves the claims
    stet release        # writes the site to site/dist

## Using it

It opens on a sample game, *The Last Light*, which has two dead ends and two bottlenecks to find.

- **Map** and **Players** show a group at play, beside the dead ends and the three worst bottlenecks that it has met. A button shows the other bottlenecks. Click a player to read their history, and rewind it to the step that lost the game. If that isn't known, it rewinds to the first sign of the loss, and marks no step.
- On a group's map, a skull counts those who lost at a puzzle or a door, and an hourglass those who are stuck on something. The skulls add up to the players on the cards that name a puzzle or a door, and doors that cross at their signs share one. A busy room's "and N more" carries the sums for the things that it stands for. Point at it, or reach it by keyboard, to see each with its own counts.
- **Remedies** beside each finding add a hint, move an item and so on. They change the draft while play goes on. A move is only offered if Design would say that the draft can be won once that move is made, whether or not it can be now. A remedy that has been made keeps its tick, unless what it names is renamed or deleted, or you move its item again. **Send in a new group** to try the draft.
- **Make N remedies**, above the dead ends, makes the first remedy on each card that's shown. It passes over a card that offers none, or that has a tick at the time of the press. A remedy that cards share is made once, and counts once. A press is one edit, and sends in no group.
  - Moves that are each on offer can be too much together. Unless Design would say that the draft can be won after them all, the cards are taken from the top, and one whose move is no longer on offer by then gets "Make it two-way" instead.
  - An item can only lie in one room. So a card also gets "Make it two-way" instead of a move that would take away another card's tick, whether you made that or the same press did. In either case, a card that doesn't offer "Make it two-way" is passed over.
- **Compare** shows how far each group got, and what was changed for it. Once a group and the one listed before it have both finished, its summary says whether the difference in their shares of winners could be luck.
- **Design** edits rooms, doors, items and puzzles, and says whether the draft can be won. It can also start a blank game, or download and open one as a file.

The draft and the groups are kept in the browser. After a reload, the latest group plays again from its start, exactly as before, and the earlier ones are hurried to their ends meanwhile. Tabs share both. If a tab has missed another's change to the draft, its next edit is refused, and it shows the newer draft. A browser that crashes can lose the last minute's work.

If the page opens on a saved draft that can't be read, the sample stands in, and a message on every screen says so. It offers to download the saved text exactly as it was, or to discard it after a confirmation. The message and the text outlast edits and reloads until then, and each such text has a message of its own. If the browser has no room for both that text and an edit, the text is kept, and the page says that the edit couldn't be saved. A tab that's already open when the draft is damaged goes on with its own, and gives the message the next time that it's loaded. Saved groups that can't be read give way to the sample's first group, with no message.

## How a game works

- A player can walk through an open door, pick up an item, or solve a puzzle. A door may be one way, and may be shut until a puzzle is solved. A puzzle may need items and earlier puzzles, use items up, and give others. Solving the goal wins.
- An item is found once. One that has been used up doesn't come back, even if a puzzle gives it, so one that's needed again must be entered as a second item. Nothing can be dropped.
- An item's *sources* are its room, if it has one, and each puzzle that gives it. If it has two or more, and some puzzle uses it up, its editor says that it doesn't come back. Unless Design says that the draft can be won, a note beside the verdict names every such item. No edit is refused for this.
- A player is *stuck* after 15 turns without a new room, item or puzzle, and gives up when their patience runs out. Every group has the same mix of four temperaments, and its own luck. The odds are made up, so use them to compare versions, and not to predict people.
- Between two groups on the same version, any difference is luck, however large. Otherwise, say that a of m won in one and b of n in the other, and p is (a + b) / (m + n). If a/m and b/n differ by more than 2 × √(p × (1 − p) × (1/m + 1/n)), then more or fewer won, and that's unlikely to be luck. If they differ by that much or less, it could be luck. This goes by the exact counts, and not by the percentages that are shown.
- A hint is put on an item or a puzzle, and the game words it. A stuck player who could do the hinted thing is told to, or is told the next step toward its room, and always follows. Hints don't lead through one-way doors. A hint only has to be possible, so one that you put on a trap does lead into it. "Add a hint" is offered even for a puzzle that loses the game if it's done too early.
- A *risk* is a walk that can't be taken straight back, or solving a puzzle, other than the goal, that uses up an item which another unsolved puzzle needs. Every other action is *safe*, and never loses the game.
- The search looks 20 risks ahead, or from 0 to 40 if you choose. A look-ahead that was saved in moves is ignored. Safe actions cost it no distance and no room. It stops at about 4,000 positions, counting only those that risks lead to.
- Risks that are open at once still fill the search, since each can double the count. Take a game of 40 rooms and 40 puzzles, and add cakes that the goal needs and that can each be eaten. However many there are, a player who has eaten none is found able to win at once. One who has eaten a cake is found lost after 2,048 positions if 11 others are left to eat, and is unknown if 12 are. Likewise, the bottleneck of a player who's carrying 11 cakes can be told, and with 12 it can't. A search that fills up in that way takes about 0.2 seconds as JavaScript.
- Room permitting, a player is found able to win just when some win takes no more risks than the look-ahead. They can no longer win only if the search finishes without one. Otherwise they're unknown, and their story says which limit stopped it. Design's verdict and the check on a move look any number of risks ahead.
- Design, a player's story and Compare give the shortest way to a win, if a second search finds it within about 4,000 positions. That one counts *moves*, which are walks and puzzles, and picking up is free. Otherwise they give a way that has no puzzle or item to spare, and say that it takes so many moves "or fewer". A story marks the risks on the way that it shows. The look-ahead doesn't choose that way, so it may have more risks than the player has to take, and Compare goes by Design's way for the latest group's version.
- A turn spent unknown counts toward no bottleneck, and a player is only on a dead end's card once they've been found lost. Their standing goes by each position's own search, so they turn unknown again if they walk on to where it can't finish. They stay on the card.
- The brief says that a position that isn't unwinnable stays unknown. Here one where the search finds a win is called winnable, since that's what tells the merely stuck from the rest.
- A dead end names the step that lost the game, and something whose lack cost it. What only shortens the way is never named. Where several things were needed, or any one of several would have done, it names one of them. If nothing that the player could still have done would have helped at a one-way door, it says so. It only says that no win lies beyond the door if nobody could win there, whatever they had.
- Telling what was missing takes more searches, each with something taken away. They look any number of risks ahead, but each stops at about 4,000 positions. If that keeps them from telling, the card names the step alone and says so. It then offers no remedy, except to make a one-way door two-way.
- If the position just before a loss was unknown, the card says "Cause not found", and which limit stopped the search.
- An *errand* is picking up an item or solving a puzzle. It's *at hand* if the player can get to it by walking alone, through one-way doors too, do it, and still win. It's *needed* if no win from where they stand does without it.
- A stuck player's bottleneck is the needed errand at hand that's fewest walks away. On a tie, items come before puzzles, and then they go in the order that Design lists them. If nothing at hand is needed, it's one that makes the difference: with some other errands left undone, they could win with it and not without it. So it's never something that only shortens the way.
- Telling that looks any number of risks ahead. If it runs out of room, the turn counts toward no bottleneck, and the player still shows as stuck, with no hourglass on the map. A line under the bottlenecks says how many are stuck in that way.
- Puzzles and items are matched between versions by name. So a renamed puzzle gets a second row under Compare, earlier groups' lines skip it on the chart, and its remedies and their ticks go from their cards. The list of changes goes by id, and so can tell a deletion and an addition as a rename.
- A game has at most 64 rooms, 64 items and 64 puzzles, on a map of 8 by 8.

## The rules that it keeps

These are proved for every game, of the code in site/src/rules. A proof says nothing about a call that panics or never ends, or about what a view draws.

1. **Every player's history is a legal sequence of actions under the version that they started.** Each action was possible where it was done, each position follows from the one before, and nothing changes a player's or a group's version (history.stet, group.stet).
2. **Nobody is written off who could still win.** If a position is called unwinnable, then no sequence of actions of any length wins from it. That covers the search's shortcut of doing all that's safe at once, its caches, the standing that's worked out for each player, and Design's verdict (reach.stet, search.stet, chart.stet, group.stet, ways.stet).
3. **Nobody who has lost is passed off as merely stuck.** A player is only called stuck or on their way if some win takes no more risks than the look-ahead (group.stet). That a way which is shown wins is checked on every call: it's played through first, and there's a panic if it doesn't. It's proved that a way is only called the shortest if no win takes fewer moves (ways.stet). That the shortest is found whenever there's room, and that any other has nothing to spare, are only tested.
4. **Hints name only actions that are possible at that moment.** A hint is either for something that the makers hinted, or a walk that the player can take straight back (hints.stet, history.stet).
5. **No remedy on offer turns a draft that can be won into one that can't, and nor do those that one press makes together** (remedies.stet). For a move, that rests on a search that finds a win, or on the check of Design's way in rule 3. That the check on a move agrees with Design's verdict is only tested.
6. **"Possible", "won" and "a risk" mean what "How a game works" says.** rulebook.stet states them again, and play.stet and risks.stet are proved to agree. It also proves that along any route only the goal wins, no item comes from nowhere or is dropped, a spent item solves nothing, and no errand is done twice.
7. **A verdict is unknown only at a limit.** Either every win takes more risks than the look-ahead and some position lies beyond it, or risks within it lead to more positions than the search has room for. Those are the positions of a player who does all that's safe before and after each risk. That holds for Design, and for every player once their group's searches have caught up (search.stet, group.stet). That they do catch up, and that they're given the slider's number and 4,000, is only tested.
8. **A safe action never loses the game, and a dead end is never blamed on one, or on something that only shortens the way** (reach.stet, fairness.stet, causes.stet, findings.stet). The step that a card names, or that a history marks as the loss, was a risk, and took each of its players from a position that could be won to one that can't. Whatever else it says is true of each of them:
   - An errand that they had yet to do makes the difference. With some set of other errands left undone, they could have gone through the door and won with it, and not without it.
   - An item that was used up makes the difference in the same way, and so does the puzzle that's said to need it.
   - If it says that nothing they could still have done would have won beyond a door, then no route from where they stood goes through that door and wins. If it says that no win lies beyond it, that's so from every position in that room.
   - If it says "Cause not found", the limit that it gives really stopped the search just before.

   The errands that are suspected come from a way through the door, which is checked on every call as in rule 3. Where a shortcut and the long way each take an errand, either counts as making the difference. That a card prefers something that no win can do without, and that it names a cause whenever the searches can tell, are only tested.
9. **A new group gets the draft, and no edit, remedy or undo changes a group that has been sent in.** On every screen, a group is only added with the draft as it is then, and only dismissed after a confirmation (app.stet). A group plays its plan's game, its histories are only ever added to, and it's left just as it was when others come and go. Dismissing one takes no other (plans.stet, runs.stet). The rules in app.stet rest on Stet's experimental model of a page. That state/ saves each plan as it was given, dismisses the one that was asked about, and holds on to each group, is only tested.
10. **The figures add up** (findings.stet, progress.stet). A dead end lists just the players who lost for its cause, and once the searches have caught up, everyone who was ever found lost is on one. A bottleneck's lost turns are the sum of its players' own, and the worst comes first. Under Compare, every puzzle of every group has a row, a count is of the players who solved the puzzle with that name, a percentage is the nearest whole one, and the typical win is the middle one. Which turns a player lost, and to what, is only tested.
11. **A draft that couldn't be read is only discarded after a confirmation** (app.stet). Apart from a discard, only saving the draft, the groups or the look-ahead writes to storage. That a save keeps a copy of such a text before writing over it, and that a discard erases just the text that was asked about, are only tested.
12. **The items that get a note about not coming back are just those with two or more sources that some puzzle uses up** (supply.stet). Where the note is shown, and that no other item is ever given in vain, are only tested.
13. **Two groups' winners are compared just when both have finished, and on the same version it's always called luck** (luck.stet). The counts are of the players who won. "More won" is only said if the share rose, and "Fewer won" if it fell. Where luck ends is only tested, for every pair of results in groups of 20, 40 and 100, and so is which two groups the page compares.
14. **A bottleneck is never something that only shortens the way** (fairness.stet, holdups.stet, findings.stet). What a player is said to be stuck on is at hand where they stand, and makes the difference there. Every card's errand was so for one of its group's players, at some step. As with a dead end, where a shortcut and the long way each take an errand, either counts as making the difference. That it's the nearest needed errand whenever there is one, and that one is named whenever the searches have room, are only tested.
15. **Each remedy that a press makes counts once, and gets its tick** (remedies.stet). It comes from a card that had no tick, and there are no more of them than cards. No card that's shown loses a tick, and each ends with one, unless it offers nothing or just a move. This and rule 5 are proved of choosing for a list of cards, which the page does for the dead ends and then for the bottlenecks. That it passes the cards that are shown, that each gets its first remedy wherever it can, that the button shows their number, and that one Undo takes them all back, are only tested.

These are only tested:

- **The findings,** where the rules above stop. On drawn games, what each dead end is blamed on and which moves are offered are compared with trying everything. The bottlenecks, the standings and Compare's figures are recounted from the players' histories. A full-size game is in pilgrimage.tests, and full_size.tests plays it.
- **The players' behavior,** including when they're stuck, that they then get hints, and that those lead to the right room.
- **The page:** that it shows what the rules worked out, that the map's badges add up and can be seen, that Compare fits the window, and editing, undo, saving, files, the lists of changes and what happens between tabs. One test edits, undoes, sends groups and reloads at random, beside a model of the draft and the groups, and another damages the saved draft at random.
- **That the page's JavaScript does what was proved.** The proofs are of the Stet code, and the rules' tests run natively. agreement.tests plays drawn games both ways, and compares the players, cards and figures. `site/slow/rules-as-javascript.sh` runs the rules' own tests as JavaScript. It takes a minute or two, so the gate leaves it out: run it after changing the rules or the compiler.

The tests that try everything go by referee.tests, which shares no rules with play.stet. Most drawn games have four or five rooms, with ids from all over 0 to 63, and a few have 64 of everything.

## The code

| In site/src | What it has |
|-|-|
| rules/ | The game, the searches, the players and the findings, with no vars or views. search.stet looks ahead by risks, and shortest.stet by moves. The lemmas are in rules/proofs |
| state/ | The draft, the groups and their clock, and what's selected |
| views/ | The screens and their parts, each with its styles and page tests |

The page uses Stet's look, tabs, dialog, toasts, tooltips, menus, combobox, uploads, icons, data_table, zoomable and undo. It leaves out these:

- extra/sortable reorders lists, and a room is dragged to a cell of a grid that has gaps.
- extra/zoomable isn't used under Design, where a drag moves a room. That map scrolls instead.
- extra/diff_view compares text, and the changes between versions are told as sentences.
- extra/panes and widgets/shortcuts: the side panel has one useful width, and there are no shortcuts.

Don't write `optional == some(:case)` in this code. In the page's JavaScript, Stet 56 finds that true for other cases too. Use `is`, or leave out the `some`. A script in site/test looks for it, but can't see the same constant under a name, as in `held: E? = E.b` and then `optional == held`, which goes wrong too.
