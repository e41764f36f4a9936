# Playtesters Who Never Tire

A console for people who make adventure games. A crowd of simulated players wanders your game, overlooking items, missing clues, trying combinations and losing patience. A search looks ahead of each one, to tell those who are **merely stuck** from those who **can no longer win**.

It's a web page with no server, written in Stet. Stet's pages are experimental, and this one has only been tried in Chromium.

    stet run --watch    # serves it at http://127.0.0.1:8080 (needs Node 22.15 or later)
    stet test           # runs the tests
    stet prove          # proves the claims
    stet release        # writes the site to site/dist

## Using it

It opens on a sample game, *The Last Light*, which has two dead ends and two bottlenecks to find.

- **Map** and **Players** show a group at play, beside the dead ends and the three worst bottlenecks that it has met. A button shows the other bottlenecks. Click a player to read their history, and rewind it to the step that lost the game. If that isn't known, it rewinds to the first sign of the loss, and marks no step.
- On a group's map, a skull counts those who lost at a puzzle or a door, and an hourglass those who are stuck on something. The skulls add up to the players on the cards that name a puzzle or a door, and doors that cross at their signs share one. A busy room's "and N more" carries the sums for the things that it stands for. Point at it, or reach it by keyboard, to see each with its own counts.
- **Remedies** beside each finding add a hint, move an item and so on. They change the draft while play goes on. A move is only offered if Design would say that the draft can be won once that move is made, whether or not it can be now. A remedy that has been made keeps its tick, unless what it names is renamed or deleted, or you move its item again. **Send in a new group** to try the draft.
- **Make N remedies**, above the dead ends, makes the first remedy on each card that's shown. It passes over a card that offers none, or that has a tick at the time of the press. A remedy that cards share is made once, and counts once. A press is one edit, and sends in no group.
  - It also passes over a one-way door's card if you've moved the item that its players left behind since that group's version, whether or not that cured it. If your move is another card's tick, the card gets "Make it two-way" instead. The cards' own buttons stay as they are. An item has been moved if the list of changes would say so, and so a new name doesn't hide a move. A card for an item that was used up is never passed over for this.
  - Moves that are each on offer can be too much together. Unless Design would say that the draft can be won after them all, the cards are taken from the top, and one whose move is no longer on offer by then gets "Make it two-way" instead.
  - An item can only lie in one room. So a card also gets "Make it two-way" instead of a move that would take away another card's tick, whether you made that or the same press did. In either case, a card that doesn't offer "Make it two-way" is passed over.
  - Many dead ends that offer moves slow the page in a very large game.
- **Compare** shows how far each group got, and what was changed for it. Once a group and the one listed before it have both finished, its summary says whether the difference in their shares of winners could be luck. Its colors repeat every six group numbers.
- **Design** edits rooms, doors, items and puzzles, and says whether the draft can be won. It can also start a blank game, or download and open one as a file.
  - "Add a door to…" only adds a door once you confirm its room, by Enter or a click. Typing or arrowing past a room adds nothing. A new room comes with a door to a room beside it, if there is one.
  - Deleting a room moves what's in it to the start.
  - A field that the page doesn't know in a file is ignored.

A group's luck comes from its number. A dismissed group's number and luck are never used again, even after a reload, from another tab, or once every group has been dismissed. Only New game, Sample and Open start again at group 1.

The draft and the groups are kept in the browser. After a reload, the latest group plays again from its start, exactly as before, and the earlier ones are hurried to their ends meanwhile. Tabs share both. If a tab has missed another's change to the draft, its next edit is refused, and it shows the newer draft. A browser that crashes can lose the last minute's work.

If the page opens on a saved draft that can't be read, the sample stands in, and a message on every screen says so. It offers to download the saved text exactly as it was, or to discard it after a confirmation. The message and the text outlast edits and reloads until then, and each such text has a message of its own. If the browser has no room for both that text and an edit, the text is kept, and the page says that the edit couldn't be saved. A tab that's already open when the draft is damaged goes on with its own, and gives the message the next time that it's loaded. Saved groups that can't be read give way to the sample's first group, with no message, and the record of which numbers were used goes with them.

## How a game works

- A player can walk through an open door, pick up an item, or solve a puzzle. A door may be one way, and may be shut until a puzzle is solved. A puzzle may need items and earlier puzzles, use items up, and give others. Solving the goal wins.
- An item is found once. One that has been used up doesn't come back, even if a puzzle gives it, so one that's needed again must be entered as a second item. Nothing can be dropped.
- An item's *sources* are its room, if it has one, and each puzzle that gives it. If it has two or more, and some puzzle uses it up, its editor says that it doesn't come back. Unless Design says that the draft can be won, a note beside the verdict names every such item. No edit is refused for this.
- A player is *stuck* after 15 turns without a new room, item or puzzle, and gives up when their patience runs out. Every group has the same mix of four temperaments, and its own luck. The odds are made up, so use them to compare versions, and not to predict people.
- Between two groups on the same version, any difference is luck, however large. The same goes if *nothing that affects play* changed, which means that their versions differ only in the title, names, scenery, where rooms sit on the map, or the order in which doors, a two-way door's ends, or a puzzle's lists were entered. They still have their own version numbers and lists of changes.
  - The order of Design's lists only affects play among one room's items, or its hinted puzzles, since it says which comes first. Things are matched by id for this, so one that's deleted and entered again counts as a change if it gets another id.
  - Otherwise, say that a of m won in one and b of n in the other, and p is (a + b) / (m + n). If a/m and b/n differ by more than 2 × √(p × (1 − p) × (1/m + 1/n)), then more or fewer won, and that's unlikely to be luck. If they differ by that much or less, it could be luck. This goes by the exact counts, and not by the percentages that are shown.
- A hint is put on an item or a puzzle, and the game words it. A stuck player who could do the hinted thing is told to, or is told the next step toward its room, and always follows. At a hint's line in their history, they stand as they did just before it. Hints don't lead through one-way doors. A hint only has to be possible, so one that you put on a trap does lead into it. "Add a hint" is offered even for a puzzle that loses the game if it's done too early.
- A *risk* is a walk that can't be taken straight back, or solving a puzzle, other than the goal, that uses up an item which another unsolved puzzle needs. Every other action is *safe*, and never loses the game.
- The search looks 20 risks ahead, or from 0 to 40 if you choose. A look-ahead that was saved in moves is ignored. Safe actions cost it no distance and no room. It stops at about 4,000 positions, counting only those that risks lead to.
- Risks that are open at once still fill the search, since each can double the count. Take a game of 40 rooms and 40 puzzles, and add cakes that the goal needs and that can each be eaten. However many there are, a player who has eaten none is found able to win at once. One who has eaten a cake is found lost after 2,048 positions if 11 others are left to eat, and is unknown if 12 are. Likewise, the bottleneck of a player who's carrying 11 cakes can be told, and with 12 it can't. A search that fills up in that way takes about 0.2 seconds as JavaScript.
- Nine items that each have a right and a wrong use can leave Design's verdict unknown, even where players win.
- Room permitting, a player is found able to win just when some win takes no more risks than the look-ahead. They can no longer win only if the search finishes without one. Otherwise they're unknown, and their story says which limit stopped it. Design's verdict and the check on a move look any number of risks ahead.
- Design, a player's story and Compare give the shortest way to a win, if a second search finds it within about 4,000 positions. That one counts *moves*, which are walks and puzzles, and picking up is free. Otherwise they give a way that has no puzzle or item to spare, and say that it takes so many moves "or fewer". A story marks the risks on the way that it shows. The look-ahead doesn't choose that way, so it may have more risks than the player has to take, and Compare goes by Design's way for the latest group's version.
- A turn spent unknown counts toward no bottleneck, and a player is only on a dead end's card once they've been found lost. Their standing goes by each position's own search, so they turn unknown again if they walk on to where it can't finish. They stay on the card.
- The brief says that a position that isn't unwinnable stays unknown. Here one where the search finds a win is called winnable, since that's what tells the merely stuck from the rest.
- A dead end names the step that lost the game, and something whose lack cost it. What only shortens the way is never named. Where several things were needed, or any one of several would have done, it names one of them. If nothing that the player could still have done would have helped at a one-way door, it says so. It only says that no win lies beyond the door if nobody could win there, whatever they had.
- Telling what was missing takes more searches, each with something taken away. They look any number of risks ahead, but each stops at about 4,000 positions. If that keeps them from telling, the card names the step alone and says so. It then offers no remedy, except to make a one-way door two-way.
- If the position just before a loss was unknown, the card says "Cause not found", and which limit stopped the search.
- An *errand* is picking up an item or solving a puzzle. It's *at hand* if the player can get to it by walking alone, through one-way doors too, do it, and still win. It's *needed* if no win from where they stand does without it.
- A stuck player's bottleneck is the needed errand at hand that's fewest walks away. On a tie, items come before puzzles, and then they go in the order that Design lists them. If nothing at hand is needed, it's one that makes the difference: with some other errands left undone, they could win with it and not without it. So it's never something that only shortens the way.
- Telling that looks any number of risks ahead. If it runs out of room, the turn counts toward no bottleneck, and the player still shows as stuck, with no hourglass on the map. A line under the bottlenecks says how many are stuck in that way.
- Puzzles and items are matched between versions by name. So a renamed puzzle gets a second row under Compare, earlier groups' lines skip it on the chart, and its remedies and their ticks go from their cards. The list of changes goes by id, and so can tell a deletion and an addition as a rename.
- A game has at most 64 rooms, 64 items and 64 puzzles, on a map of 8 by 8.

## The rules that it keeps

These are proved for every game, except where a rule says that a part is only tested. The files are in site/src/rules, but for app.stet. Three limits apply throughout:

- No proof covers what the page draws or how it words it, or a call that panics or never ends.
- That a way to a win really wins is checked on every call: it's played through first, and there's a panic if it doesn't. The ways that are shown rest on that check, and so in part do Design's "It can be won", the offer of a move, and the blame at a one-way door.
- What app.stet proves rests on Stet's experimental model of a page.

In rules 8 and 14, something *makes the difference* if a player who left some other errands undone could win with it, and not without it. So where a shortcut and the long way each take an errand, either can be named.

1. **Every player's history is a legal sequence of actions under the version that they started.** Each action was possible where it was done, each position follows from the one before, and nothing changes a player's or a group's version (history.stet, group.stet).
2. **Nobody is written off who could still win.** If a player "can no longer win", or Design says that the draft can't be won, then no sequence of actions wins, however long (reach.stet, search.stet, chart.stet, group.stet, ways.stet).
3. **Nobody who has lost is passed off as merely stuck.** A player is only called stuck or on their way if some win takes no more risks than the look-ahead (group.stet). A way is only called the shortest if no win takes fewer moves (ways.stet). Only tested: that the shortest is found whenever there's room, and that any other way has nothing to spare.
4. **Hints name only actions that are possible at that moment.** A hint is either for something that the makers hinted, or a walk that the player can take straight back (hints.stet, history.stet). At a hint's line, a player stands as they did just before it (group.stet).
5. **A draft that can be won still can after any remedy on offer, or a press of "Make N remedies"** (remedies.stet). That doesn't mean that a remedy helps: fewer players may win after it, and only a new group can tell. Only tested: that each remedy is offered when it should be, and changes nothing but what it names.
6. **"Possible", "won" and "a risk" mean what "How a game works" says** (rulebook.stet). Only the goal wins, no item comes from nowhere or is dropped, a used-up item solves nothing, and no errand is done twice.
7. **A verdict is only unknown when the search has met a limit** (search.stet, group.stet). Either no win lies within the look-ahead and there's more beyond it, or risks lead to more positions than the search has room for. That holds for Design, and for every player once their group's searches have caught up. Only tested: that they do catch up, and that their limits are the slider's number and 4,000.
8. **A safe action never loses the game, and a dead end is only blamed on something that makes the difference** (reach.stet, fairness.stet, causes.stet, findings.stet). The step that a card names, or that a history marks as the loss, was a risk. It took each of its players from a position that could be won to one that can't. The rest of the card is true of each of them too:
   - An errand that they "had yet to" do makes the difference to winning through that door.
   - An item that was used up makes the difference, and so does the puzzle that's said to need it.
   - If "nothing that they could still have done would have won beyond" a door, then no route from where they stood goes through it and wins.
   - If "no win lies beyond" a door, then nobody can win through it, whatever they have.

   Only tested: that a card prefers something that no win can do without, and that it names a cause whenever the searches can tell. For "Cause not found", working out which limit stopped the search is proved, and passing that to the card is only tested.
9. **A new group gets the draft, and no edit, remedy or undo changes a group that has been sent in** (app.stet, plans.stet, runs.stet). A group keeps its game, its histories are only ever added to, and it's left as it was when other groups come and go. It's only dismissed after a confirmation, and takes no other with it. Only tested: that each group is saved as it was sent and stays on the page, and that the one dismissed is the one that you were asked about.
10. **The cards' totals and Compare's figures add up** (findings.stet, progress.stet).
    - A dead end lists just the players who lost for its cause. Once the searches have caught up, everyone who was ever found lost is on one.
    - A bottleneck's lost turns are the sum of those that each player lost to it, and the worst comes first.
    - Under Compare, every puzzle of every group has a row, which counts the players who solved the puzzle with that name. A percentage is the nearest whole one, and the typical win is the middle one.

    Only tested: which turns a player lost and to what, how many are "stuck on it", and the counts of each standing.
11. **A draft that couldn't be read is only discarded after a confirmation** (app.stet). Nothing else writes to storage, but for saving the draft, the groups or the look-ahead. Only tested: that a save copies such a text before writing over it, and that a discard erases just the text that you were asked about.
12. **An item gets the note about not coming back just when it has two or more sources, and some puzzle uses it up** (supply.stet). Only tested: where the note is shown, and that no puzzle ever gives any other item after it has been used up.
13. **Two groups' winners are compared just when both have finished, and any difference is called luck on the same version, or on two that were found to play the same** (luck.stet). The counts are of the players who won. "More won" is only said if the share rose, and "Fewer won" if it fell. Only tested: finding that two versions play the same (likeness.stet), which two groups are compared, and how large a difference could be luck (for every pair of results in groups of 20, 40 and 100).
14. **A bottleneck is always something that makes the difference** (fairness.stet, holdups.stet, findings.stet). What a player is said to be stuck on is at hand where they stand, and makes the difference there. Each card's errand was like that for some player in its group, at some step. Only tested: that it's the nearest needed errand whenever there is one, and that one is named whenever the searches have room.
15. **A press of "Make N remedies" makes each remedy that it counts, counts none twice, and never moves an item that you've moved since that group's version** (remedies.stet). Each comes from a card none of whose remedies was in the draft, and that isn't passed over for your move. There are no more of them than cards. Afterward every card has a remedy in the draft, unless it's passed over for your move or offers nothing or just a move, and none that it had there has been undone. This and rule 5 are proved for one list of cards, and a press takes two in turn: the dead ends, and then the bottlenecks. Only tested: that it goes by the cards that are shown, which of them are passed over for your move, that each gets its first remedy wherever it can, the ticks, the number on the button, and that one Undo takes it all back.
16. **Until you switch games, no group gets a number that another has had, even one that was dismissed** (plans.stet). Only tested: that this outlasts a reload and holds between tabs, that no number is skipped, and that another number gives other luck.

These are only tested:

- **The findings,** where the rules above stop. On drawn games, what each dead end is blamed on and which moves are offered are compared with trying everything. The bottlenecks, the standings and Compare's figures are recounted from the players' histories. A full-size game is in pilgrimage.tests, and full_size.tests plays it.
- **The players' behavior,** including when they're stuck, that they then get hints, and that those lead to the right room.
- **The page:** that it shows what the rules worked out, that the map's badges add up and can be seen, that Compare fits the window, that a door is only added once it's confirmed, and editing, undo, saving, files, the lists of changes and what happens between tabs. One test edits, undoes, sends groups and reloads at random, beside a model of the draft and the groups, and another damages the saved draft at random.
- **That the page's JavaScript does what was proved.** The proofs are of the Stet code, and the rules' tests run natively. agreement.tests plays drawn games both ways, and compares the players, cards and figures. `site/slow/rules-as-javascript.sh` runs the rules' own tests as JavaScript. It takes a minute or two, so the gate leaves it out: run it after changing the rules or the compiler.

The tests that try everything go by referee.tests, which shares no rules with play.stet. Most drawn games have four or five rooms, with ids from all over 0 to 63, and a few have 64 of everything.

## The code

| In site/src | What it has |
|-|-|
| rules/ | The game, the searches, the players and the findings, with no vars or views. search.stet looks ahead by risks, and shortest.stet by moves. The lemmas are in rules/proofs |
| state/ | The draft, the groups and their clock, and what's selected |
| views/ | The screens and their parts, each with its styles and page tests |

The page uses Stet's look, tabs, dialog, toasts, tooltips, menus, combobox, uploads, icons, data_table, zoomable and undo. It leaves out these:

- extra/sortable reorders lists, and a room is dragged to a cell of a grid that has gaps.
- extra/zoomable isn't used under Design, where a drag moves a room. That map scrolls instead.
- extra/diff_view compares text, and the changes between versions are told as sentences.
- extra/panes and widgets/shortcuts: the side panel has one useful width, and there are no shortcuts.

Don't write `optional == some(:case)` in this code. In the page's JavaScript, Stet 56 finds that true for other cases too. Use `is`, or leave out the `some`. A script in site/test looks for it, but can't see the same constant under a name, as in `held: E? = E.b` and then `optional == held`, which goes wrong too.
