# Playtesters Who Never Tire

This is a console for adventure game makers who can't afford many testers. A crowd of simulated players wanders your game, overlooking items, missing clues, trying combinations and losing patience. The console tells those who are **merely stuck** from those who **can no longer win**, shows you why, and lets you try a change on a new group.

## Start it

It's a web page with no server, written in Stet. Stet's pages are experimental, and this one has only been tried in Chromium. With Node 22.15 or later installed, run this in the project's folder, and open http://127.0.0.1:8080.

    stet run --watch

## Find a game's problems, and try a fix

The page opens on a sample game, *The Last Light*, with a group of 40 players already at play.

1. Click **20×**, and wait until group 1 says "finished". Of its players, 5 have won, 23 are stuck and 12 can no longer win.
2. Read the cards beside the map. A *dead end* is a step that loses the game for good, and there are two: "Feed the cat", with 8 players, and "Jetty → Island Beach", with 4. Below them are the *bottlenecks*, which hold up players who could still win.
3. Each card offers *remedies*, which are small changes such as adding a hint or moving an item. Press **Make 5 remedies** to make one for each card. That changes the *draft*, which is the game that you're working on. Each group keeps the *version* that it started with, and a *list of changes* says what's new for the next.
4. Leave the size at 40 players, click **Send in a new group**, and let that group finish.
5. Open **Compare**. It says "100% won, against 13% of group 1. More won, and this is unlikely to be luck." and "A typical win took 122 turns."

You can make changes while play goes on. Click any player, under **Map** or **Players**, to read their *history*, step by step.

## Enter your own game

1. Open **Design**, click **New game**, and confirm with **Switch**. That dismisses every group, and leaves you one room and one puzzle, "Win the game". That puzzle is the *goal*, and solving it wins.
2. Click **Add a room** on the map for each room, and name it. Click a room to edit its doors.
3. In a room, click **Add an item** or **Add a puzzle**. Say how easy each item is to spot, and what each puzzle needs, uses up and gives.
4. Read Design's *verdict* above the map, which says whether the draft can be won. Then click **Send in a new group**.

**Download** saves the draft as a file, **Open** reads one back, and **Sample** returns to the sample.

## What is proved, and what is only tested

These things are proved for every game. Each history is legal under the version that its player started. Nobody is written off who could still win, and nobody who has lost is called merely stuck. A hint only names something that's possible, a card never blames a mere shortcut, and no remedy turns a draft that can be won into one that can't.

How the players behave is only tested, and so is all that the page draws and how it words it. The players' odds are made up, so use them to compare versions, and not to predict people.

Each topic below ends with the detail. No proof covers code that stops with an error, or that never ends.

## Rules and limits

### The game

- A player's *actions* are walking through an open door, picking up an item and solving a puzzle. An *errand* is any action but a walk.
- A door may be one way, and may be shut until a puzzle is solved. A puzzle may need items and earlier puzzles, use items up, and give others.
- An item is found once, and can't be dropped. One that has been used up doesn't come back, even if a puzzle gives it, so one that's needed again must be entered as a second item.
- A *risk* is a walk that can't be taken straight back, or solving a puzzle, other than the goal, that uses up an item which another unsolved puzzle needs. Every other action is *safe*.
- A game has at most 64 rooms, 64 items and 64 puzzles, on a map of 8 by 8.

**Proved:** The code keeps to these meanings of an action, a win and a risk. No item comes from nowhere, a used-up item solves nothing, no errand is done twice, and a safe action never loses the game.

### Players and hints

- A player is *stuck* after 15 turns without a new room, item or puzzle, and gives up when their patience runs out. Every group has the same mix of four temperaments.
- You put a hint on an item or a puzzle, and the game words it. A stuck player who could do the hinted errand is told to, or is told the next step toward its room, and always follows.
- Hints don't lead through one-way doors. But a hint only has to be possible, so one that you put on a trap does lead into it.
- A history can be rewound to the step that lost the game. If that isn't known, it rewinds to the first sign of the loss, and marks no step.

**Proved:** Each step of a history follows from the one before. A hint is either for something that you hinted, or a walk that the player can take straight back. At a hint's line, a player stands as they did just before it.

**Only tested:** Players get stuck and get hints when they should, and those lead to the right room.

### The searches

A player's *position* is their room, with all that they've found, used up and solved. In the background, a search looks ahead from each one for a win, within two limits.

- The *look-ahead* is how many risks in a row it tries, which is 20, or from 0 to 40 if you choose. The searches behind Design's verdict, a dead end's cause, a bottleneck and a remedy have no such limit.
- Every search has *room* for about 4,000 positions, counting only those that risks lead to. Safe actions cost no look-ahead and no room.

Room permitting, a player is found able to win just when some win takes no more risks than the look-ahead. They can no longer win only if the search finishes without a win. Otherwise they're *unknown*, and their history says which limit stopped it. Each position has its own search, so a player who was found lost turns unknown again if they walk on to where it can't finish.

Risks that are open at once fill a search, since each can double the count. Take a game of 40 rooms and 40 puzzles, and add cakes that the goal needs and that can each be eaten. However many there are, a player who has eaten none is found able to win at once. One who has eaten a cake is found lost after 2,048 positions if 11 others are left to eat, and is unknown if 12 are. Likewise, the bottleneck of a player who's carrying 11 cakes can be told, and with 12 it can't. A search that fills up in that way takes about 0.2 seconds in the browser. Nine items that each have a right and a wrong use can leave Design's verdict unknown, even where players win.

Design, a history and Compare give the shortest way to a win, if a second search finds it within the same room. That one counts *moves*, which are walks and puzzles, and the positions that they lead to. Picking up is free. Otherwise they give a way that has no errand to spare, and say that it takes so many moves "or fewer". A history marks the risks on its way. The look-ahead doesn't choose that way, so it may have more risks than the player has to take.

**Proved:** If a player "can no longer win", or Design says that the draft can't be won, then no sequence of actions wins, however long. A player who's stuck or on their way has a win within the look-ahead. No win takes fewer moves than a way that's called the shortest. Design, or a player whose searches have caught up, is only unknown if a limit was really met.

**Only tested:** The searches do catch up, and have the limits given here. The shortest way is found whenever there's room, and any other has nothing to spare.

**Checked on every call:** A way to a win is played through first, and there's an error if it doesn't win. The ways that are shown rest on that check, and so in part do Design's "It can be won", the offer to move an item, and the blame at a one-way door.

### Dead ends

Something *makes the difference* if a player who left some other errands undone could win with it, and not without it. What only shortens the way never does. But where a shortcut and the long way each take an errand, either can.

- A dead end's card names the step that lost the game, and something missing that made the difference. Where several things were needed, or any one of several would have done, it names one of them.
- If nothing that the player could still have done would have helped at a one-way door, the card says so. It only says that no win lies beyond the door if nobody could win there, whatever they had.
- Telling what was missing takes more searches, each with something taken away. If they run out of room, the card names the step alone and says so. It then offers no remedy, except to make a one-way door two-way.
- If the position just before a loss was unknown, the card says "Cause not found", and which limit stopped the search.
- A player is only on a card once they've been found lost, and stays there even if they turn unknown again.

**Proved:** The step that a card names, or that a history marks as the loss, was a risk, and took each of its players from a position that could be won to one that can't. Each errand, item or puzzle that the card gives as the reason makes the difference, and what it says of winning beyond a door is true. It lists just the players who lost for its cause, and once the searches have caught up, everyone who was ever found lost is on one. The limit behind "Cause not found" is worked out rightly.

**Only tested:** That limit reaches the card. A card prefers something that no win can do without, and names a cause whenever the searches can tell.

### Bottlenecks

An errand is *at hand* if the player can get to it by walking alone, through one-way doors too, do it, and still win. It's *needed* if no win from where they stand does without it.

- A stuck player's bottleneck is the needed errand at hand that's fewest walks away. On a tie, items come before puzzles, and then they go in the order that Design lists them. If nothing at hand is needed, it's one that makes the difference.
- A turn that's spent unknown counts toward no bottleneck. Nor does one whose bottleneck the search has no room to tell, though that player still shows as stuck, and a line under the cards says how many do.
- The three worst bottlenecks are shown, and a button shows the others.

**Proved:** What a player is said to be stuck on is at hand, and makes the difference. Each card's errand was like that for some player at some step. Its lost turns are the sum of its players', and the worst card comes first.

**Only tested:** It's the nearest needed errand whenever there is one, and one is named whenever the searches have room. The right turns are counted against it, and the right players are "stuck on it".

### The map

- A skull counts those who lost at a puzzle or a door. The skulls add up to the players on the cards that name one, and doors that cross at their signs share a skull.
- An hourglass counts those who are stuck on an errand. A player whose bottleneck couldn't be told has none.
- A busy room's "and N more" carries the sums for the errands that it stands for. Point at it, or reach it by keyboard, to see each with its own counts.

**Only tested:** These add up and can be seen, and the counts of who has won, is stuck and so on are right.

### Remedies

- A remedy that has been made has a *tick*, unless you move its item again. If what it names is renamed or deleted, it goes from its card, tick and all.
- Moving an item is only offered if Design would then say that the draft can be won, whether or not it can be now. Many dead ends that offer this slow the page in a very large game.
- "Add a hint" is offered even for a puzzle that loses the game if it's done too early.
- A remedy may not help. Fewer players may win after it, and only a new group can tell.

A *press* of **Make N remedies** makes the first remedy on each card that's shown. A remedy that cards share is made once, and counts once. A press is one edit, and sends in no group. It has these exceptions, none of which changes a card's own buttons.

- It passes over a card that offers nothing, or that has a tick at the time of the press.
- It passes over a one-way door's card if you've moved the item that its players left behind since that group's version, whether or not that cured it. A new name doesn't hide that, since it goes by the list of changes. A card for an item that was used up is never passed over for this.
- But if that item was moved for another card's tick, by you or by the same press, this card gets "Make it two-way" instead.
- Items that can each be moved may be too much together. Unless Design would say that the draft can be won after all the remedies, the cards are taken from the top, and one whose item can't be moved by then gets "Make it two-way" instead.
- In those last two cases, a card that doesn't offer "Make it two-way" is passed over.

**Proved:** A draft that can be won still can after any remedy on offer, or after a press, and a press never moves an item that you've moved. The rest is proved for the dead ends' cards, and then for the bottlenecks'. A press makes each remedy that it counts, and counts none twice, and no more than there are cards. Each comes from a card that wasn't to be passed over. No tick is undone, and every card ends with one, unless it's passed over for an item that you moved, or offers at most to move one.

**Only tested:** Each remedy is shown just when it should be, and changes only what it names. A press goes by the cards that are shown and the items that their players left behind, and gives each its first remedy wherever it can. The ticks and the button's number are right, and one Undo takes it all back.

### Groups, luck and Compare

Each group has its own *luck*, which is how its players' chances fall, and that comes from its number. A dismissed group's number and luck are never used again, even after a reload, from another tab, or once every group has been dismissed. Only New game, Sample and Open start again at group 1.

Compare shows how far each group got, and what was changed for it, and goes by Design's way to a win for the latest group's version. Its colors repeat every six group numbers.

Once a group and the one listed before it have both finished, its summary says whether the difference in their shares of winners could be luck.

- On the same version, any difference is luck, however large.
- The same goes if *nothing that affects play* changed. That means that the versions differ only in the title, names, scenery, where rooms sit on the map, or the order in which doors, a two-way door's ends, or a puzzle's lists were entered. They still have their own version numbers and lists of changes.
- The order of Design's lists only affects play among one room's items, or its hinted puzzles, since it says which comes first.
- Otherwise, say that a of m won in one group and b of n in the other, and p is (a + b) / (m + n). If a/m and b/n differ by more than 2 × √(p × (1 − p) × (1/m + 1/n)), then more or fewer won, and that's unlikely to be luck. If they differ by that much or less, it could be luck. This goes by the exact counts, and not by the percentages that are shown.

Puzzles and items are matched between versions by name. So a renamed puzzle gets a second row under Compare, and earlier groups' lines skip it on the chart. But the list of changes, and telling what affects play, go by each part's *id*, which is a number that it's given when it's entered. So a deletion and an addition can be told as a rename, and something that's deleted and entered again counts as a change if it gets another id.

**Proved:** A new group gets the draft, and a number that's been free since you last switched games. After that no edit, remedy, undo or other group changes the group, and its histories are only ever added to. It's only dismissed after a confirmation, and takes no other with it. Under Compare, every puzzle of every group has a row, which counts those who solved the puzzle with that name. A percentage is the nearest whole one, and the typical win is the middle one. Two groups' winners are counted and compared just when both have finished. Any difference is called luck on the same version, or on two that were found to play the same. "More won" is only said if the share rose, and "Fewer won" if it fell.

**Only tested:** Each group is saved as it was sent and stays on the page, and the one dismissed is the one that you were asked about. Numbers stay taken after a reload and between tabs, none is skipped, and each gives other luck. Compare picks the right two groups, finds when versions play the same, lists the changes and fits the window. The formula is tried on every pair of results in groups of 20, 40 and 100.

### Design

- "Add a door to…" only adds a door once you confirm its room, by Enter or a click. Typing or arrowing past a room adds nothing.
- A new room comes with a door to a room beside it, if there is one. Deleting a room moves what's in it to the start.
- An item's *sources* are its room, if it has one, and each puzzle that gives it. If it has two or more, and some puzzle uses it up, its editor notes that it doesn't come back. Unless the verdict is that the draft can be won, a note beside that names every such item. No edit is refused for this.
- A field that the page doesn't know in a file is ignored.

**Proved:** Just those items get the note.

**Only tested:** It's shown in the right places, and no puzzle gives any other item after it has been used up. Editing, undo and files work as described.

### What's saved

- The draft and the groups are kept in the browser, and tabs share both. A browser that crashes can lose the last minute's work.
- After a reload, the latest group plays again from its start, exactly as before, and the earlier ones are hurried to their ends meanwhile.
- If a tab has missed another's change to the draft, its next edit is refused, and it shows the newer draft.
- If the page opens on a saved draft that can't be read, the sample stands in, and a message on every screen says so. It offers to download the saved text exactly as it was, or to discard it after a confirmation. The message and the text outlast edits and reloads until then, and each such text has a message of its own.
- If the browser has no space for both that text and an edit, the text is kept, and the page says that the edit couldn't be saved. A tab that's already open when the draft is damaged goes on with its own, and gives the message the next time that it's loaded.
- Saved groups that can't be read give way to the sample's first group, with no message. The record of which numbers were used goes with them.
- A look-ahead that an earlier release saved in moves is ignored.

**Proved:** A draft that couldn't be read is only discarded after a confirmation. Nothing else writes to storage, but for saving the draft, the groups or the look-ahead.

**Only tested:** A save copies such a text before writing over it, a discard erases just the text that you were asked about, and saving and tabs work as described.

## For programmers

    stet test           # runs the tests
    stet prove          # proves the claims
    stet release        # writes the site to site/dist

SPEC.md says that a position that isn't unwinnable stays unknown. Here one where the search finds a win is called winnable, since that's what tells the merely stuck from the rest.

In site/src, rules/ has no vars or views, and its lemmas are in rules/proofs. state/ has the draft, the groups and their clock, and what's selected. views/ has the screens and their parts, each with its styles and page tests. The claims in app.stet rest on Stet's experimental model of a page, and the others are in rules/.

| Topic | Where its claims are |
|-|-|
| The game | rulebook.stet, and reach.stet for safe actions |
| Players and hints | history.stet, group.stet, hints.stet |
| The searches | search.stet looks ahead by risks, and shortest.stet by moves. Also reach.stet, chart.stet, group.stet, ways.stet |
| Dead ends and bottlenecks | fairness.stet says what a card may say. Also causes.stet, holdups.stet, findings.stet |
| Remedies | remedies.stet, cards.stet, press.stet |
| Groups, luck and Compare | app.stet, plans.stet, runs.stet, progress.stet, luck.stet |
| Design, and what's saved | supply.stet, app.stet |

### The tests

- On drawn games, what each dead end is blamed on and which remedies are offered are compared with trying everything. That goes by referee.tests, which shares no rules with play.stet. recount.tests works out the bottlenecks, the standings and Compare's figures again from the histories. Most drawn games have four or five rooms, with ids from all over 0 to 63, and a few have 64 of everything.
- The hand-made games are in traps.tests, safe_games.tests and pilgrimage.tests, which is full size. The shared helpers are in pages.tests, fixtures.tests, parts.tests and tweaks.tests.
- One page test edits, undoes, sends groups and reloads at random, beside a model of the draft and the groups. Another damages the saved draft at random.
- That the page's JavaScript does what was proved is only tested, since the proofs are of the Stet code, and the rules' tests run natively. agreement.tests plays drawn games both ways, and compares the players, cards and figures. `site/slow/rules-as-javascript.sh` runs the rules' own tests as JavaScript. It takes a minute or two, so the gate leaves it out: run it after changing the rules or the compiler.

Don't write `optional == some(:case)` in this code. In the page's JavaScript, Stet 56 finds that true for other cases too. Use `is`, or leave out the `some`. A script in site/test looks for it, but can't see the same constant under a name, as in `held: E? = E.b` and then `optional == held`, which goes wrong too.

### Stet's parts

The page uses Stet's look, tabs, dialog, toasts, tooltips, menus, combobox, uploads, icons, data_table, zoomable and undo. It leaves out these:

- extra/sortable reorders lists, and a room is dragged to a cell of a grid that has gaps.
- extra/zoomable isn't used under Design, where a drag moves a room. That map scrolls instead.
- extra/diff_view compares text, and the changes between versions are told as sentences.
- extra/panes and widgets/shortcuts aren't needed, since the side panel has one useful width, and there are no shortcuts.
