# Ledges for Seabirds

Build a sea stack from rock, ledges, cracks and turf, and let a noisy colony of guillemots, kittiwakes and puffins sort itself into the shapes you leave.

It's a web page, written in Stet, whose pages are experimental. It has been tried only in Chromium.

    stet run --watch    # serves the page, and needs Node 22.15 or later
    stet prove          # proves the rules
    stet test           # runs the tests, many of them in Chromium
    stet release        # writes the site to site/dist

## How to use it

Pick a tool and drag on the cliff, then press **Next spring** or **Let years pass**. Point at a perch to see who it suits and how birds reach it. With **Watch**, pick any bird for its life story and its family tree. The journal has the counts, a diary, the families with their neighborhoods, and some challenges. **Look back** slides through the diary's years, and the **Field guide** explains it all and lists the keys. Zoom with the wheel, a pinch or the buttons. A first visit opens at year 8 on the Great Arch, and the stack and its colony are saved in the browser.

## The rules

From the brief:

1. A returning pair keeps its old site if that site is still suitable.
2. Newcomers choose the fitting space nearest their own kind.
3. Nests take whole units of ledge, and never overlap or exceed its length.
4. Guillemots crowd, kittiwakes take narrow perches, puffins need soil, and all need a clear approach from the sea.

Where the brief is silent, the page decides:

- **Perches.** Floors of one kind that lie side by side make one perch, with 3 units to a tile. Ledges and flat rock make a bracket (1 or 2 tiles) or a shelf (3 or more). The floor of a crack is a hollow, and the top of turf is a cap. The two lowest rows are awash.
- **Species.** A guillemot takes 1 unit of a shelf or a broad hollow, a kittiwake takes 3 of a bracket or a narrow hollow, and a puffin takes 2 of a cap.
- **A clear approach** starts at the water or at either side of the scene. It goes level or upward through air, cracks and ledges, and never down.
- **Nearest** is in a straight line to the closest nest of the same species. For a pair that has nested before, a tie goes to the space nearest its last nest, and then to the highest.
- **A spoiled site** is still its pair's if it's mended before spring. Otherwise the pair chooses again, or waits offshore if no space fits. Such pairs choose in the order that they first arrived, and ahead of the newcomers. Newcomers that find no room go away.
- **Homecomings.** A waiting pair's old site is the last one that it nested on. It takes that very site in any spring when the site suits it and overlaps no nest that another pair keeps, before anyone else chooses. Where two old sites overlap, the pair that first arrived earlier gets its own. The diary counts a homecoming among those that came back to their old sites, the pair's card and story tell of it, and its springs running start again at 1.
- **Moving back.** A pair that moves to any other site of its own past is "Back at a site that they've had before." on its card for that spring. Its story and the diary count that as a move, and its springs running start again at 1.
- **Newcomers** take turns after everyone else: the guillemots, then the kittiwakes, then the puffins. The order of turns is their order of arrival.
  - At each turn, the spaces on offer are the fitting ones nearest that species.
  - An heir whose site is on offer goes first, even before strangers, and takes that very site. Among such heirs, the one whose parents arrived first goes first.
  - Otherwise, the returning chick whose family has a nest closest to an offered space takes that space. Nests just taken count. A family without nests measures from the parents' last nest before this spring.
  - Ties go to the least distance from that parents' nest, the higher space, the leftmost, and then the parents that arrived first.
  - Strangers go after the chicks, but before all except those heirs while fewer than four families of their species have nests, counting strangers who have just settled. They take the highest offered space, then the leftmost.
- **Heirs.** A returning chick is an heir if its parents have died, this spring or earlier, and the last site that they nested on suits it and is free once the returning, waiting and displaced pairs have theirs. An heir never takes a site from a living pair. It's an ordinary chick once an earlier newcomer has taken any of its site, and at each turn when another space is nearer its kind. The brief's rule wins there, so an heir may settle elsewhere, or be turned away.
- **Taking over.** A pair took over its parents' site if its first nest was their last, and they had died by then, in an older save too. Its story then begins "Took over their parents' old site". While it's on the cliff at that site, even after a time away, its card says for how many generations the site has been in the family: 2, and one more for each ancestor in an unbroken line who took over this same site.
- **Families.** A pair comes for 8 to 19 springs, and raises at most one chick a year. Some chicks return two years later with a mate. Gales cost chicks on open ledges, but not in hollows or burrows. The diary keeps 30 years, and a line that died out longer ago than that is forgotten.
- **Colors.** A family is given one of eight colors at its founding, and keeps it. It's one that no living family of its species has, if there is one, and otherwise the one that the fewest living pairs of its species have. The families of an older save are given theirs in the same way, in the order of their founding.
- **Neighborhoods.** Two nests of one family are linked if they're at most three of their own widths apart. A whole linked group of three or more is a neighborhood, and a spoiled site drops out at once. They're listed largest first, and then by their earliest pair's arrival. The Families view outlines and labels each, and highlights the one that the followed pair is in. A label that would overlap one earlier in the list moves to the other side of its neighborhood, or else is left out.
- **Tidiness.** Heirs may make neighborhoods less tidy, since an outlying site stays in its own family. Over 20 colonies on the Great Arch, the nest next door has to be family for at least 63% of nests after 30 springs, and 65% after 40.
- **Looking back.** The slider offers each year of the diary whose cliff was kept, which an older save's weren't, and then Now.
  - A year shows the cliff as that spring found it, and every pair at its nest of that year. The journal, the captions and the postcard are that year's, and tell of nothing later. A followed pair stays followed, and is "Not here yet." before its arrival.
  - Looking changes nothing, and cheers no challenge. It stops this tab's years, ends a stroke that's under way, and disables building, Undo, Redo and the calendar. The pointer watches, and the tool and the undo history are there again at Now.
  - The page returns to Now when its year leaves the diary, at a reload, and at a new stack in any tab.
- **Building.** No tile changes unless someone asked for it. A tool works only on tiles that are at least partly in view, and a drag that leaves the view carries on when it comes back. A tile that's let go in the air drops until it touches something, and whatever is undercut falls into the sea, in view or not. Undo takes back building, but not years.
- **Years.** No year passes on a stack unless someone asked for it on that stack, so starting a new one stops the years in every tab. A press of N passes one year, however long it's held, while Undo and Redo repeat.
- **Picking a bird** on the cliff follows its pair, brings its card into view with the name showing, and does nothing else.
- **A double click** or tap does just what one does, if its first half closes a dialog, uncovers the cliff, or scrolls the page to a bird's card. The second half is any press within half a second, at about the same spot. Quick presses on one button, or on the cliff, all count.
- **A family tree** shows six generations at most, beginning with the followed pair's great-grandparents, whose own parents are named above it. Picking any row follows that pair, and so does opening one of the deepest, so the tree leads to every remembered pair of the family and back. In a window at least 360 wide, each row has its whole name and years, on more lines if need be.
- **New stack.** A stack is replaced only with the warning in view. The dialog's title and warning stay put while the stacks scroll under them, and toasts are hidden while it's open. No stack is ever where the New stack button was, and the focus begins on "Keep my stack".
- **When the browser can't save,** the page says so and goes on, and so do the years. What wasn't saved is tried again at the next stroke or spring.
- **A damaged save** is refused whole. The page says so, and stops the years. A refused colony gives way to an empty one on the same cliff, at "Before the birds", and a refused cliff to the Great Arch. A tab that was already open keeps what it had. Saving over a refused save first puts its text aside in the browser's storage, as `colony.unread` or `cliff.unread`, with `.2` and so on for later ones. If there's no room for that copy, the text stays where it is, and saving fails: a damaged save is never thrown away to make room. A save is also refused if its year or its next id is over 10^15, which play can't reach.

## Limits

- A save whose diary or lifespans were edited by hand is accepted, even with made-up counts, diary years that repeat or are out of order, or a pair that lives for centuries.
- There's no export or import. The browser has the only copy, a browser that's killed can lose its last minute, and nothing in the page brings back a save that was put aside.
- Tabs share the stack through the browser's storage, which has no lock. Two may clash for as long as a spring takes, and then one's change may be lost, even a new stack's colony. A new stack that couldn't be saved doesn't reach the other tabs.
- A diary that was written before there were homecomings keeps its counts, in which a pair that came back after a wait has moved house.
- A past year's diary and family trees leave out what has been forgotten since: years that have left the diary, and lines that died out over 30 years before now. Nobody who was living in that year is left out.
- If a save was edited by hand into an impossible past, such as two pairs on one site, it opens, but the slider skips back to Now from such a year.
- A tab that's still running a release from before Look back drops the kept cliffs and colors when it saves a spring.

## What's proved, and what's tested

The proofs hold for every cliff and colony. They're about the rules, and not about what the page draws or says. They don't rule out a panic or a hang. The *ring book* is the colony's record of its pairs, living and dead.

**Proved of every colony,** even a past year's, and checked of a saved one each time that it's read:

- No two nests overlap.
- Every nest belongs to a living pair of its species, and the ring book agrees on where each living pair is.
- Every pair but a family's founders has its parents in the book, of the same family and species and one generation back. A family has only one founding pair.
- The book lists the pairs in their order of arrival.
- A pair's moves and chicks are in order, at most one of each to a year, within its life and not in the future.

**Proved of every spring:**

- Every nest is on a suitable site.
- A returning pair keeps last spring's site if that's still suitable.
- A waiting pair gets its old site back if that's suitable, unless it overlaps a nest that another pair kept, or the homecoming of a pair that arrived earlier.
- Every other pair with a nest took the space nearest its kind, of those that fitted when its turn came. Homecomings are first, then displaced and waiting pairs, and then newcomers.
- No living pair waits while a space would fit it, or would but for this year's newcomers.
- So an heir never takes a site that a living pair keeps or comes home to, or one that a pair left waiting could have had.
- No species is missing from a cliff that has room for it.
- A new pair or family never gets the number of an earlier one, even one that's forgotten. No pair's species, parents or family ever changes.
- The book forgets exactly the pairs that were last seen over 30 years ago and have no offspring left in it.

**Proved of heirs.** It isn't proved that an heir gets its parents' site, and some don't. While another space is nearer its kind, an heir may settle elsewhere, or another newcomer may take part of its site. What's proved is this:

- When any heir's site is among the spaces on offer, an heir is picked to go next, to its own site. It's the one of those whose parents arrived first. That the spring follows this pick is only tested.
- Until an heir has had its turn, no other newcomer takes exactly its site, except an heir to the same site whose parents arrived no later. That the spring gives out sites in this way is only tested.
- A pair counts as having taken over a site exactly when that was its first nest and its parents' last, and they had died by then. Counting the generations is only tested.

**Proved of the cliff and the journal:**

- A site is suitable exactly when it's dry, a bird can fly to it, and all of its units are on one floor of its species' kind and breadth.
- A tile has a clear approach exactly when a level or climbing flight from the sea reaches it.
- A stroke uses its tool only on tiles that are in view, though rock that drops or is undercut still falls, in view or not. Working out which tiles are in view is only tested.
- Between springs, the pairs on the cliff are exactly those whose sites are still suitable.
- Tracing a pair back through the book always ends at the founders of its family, and skips no generation.
- The pairs that are chosen for a family tree span six generations at most, and include the followed pair, its parents and all of its remembered offspring. That their rows are drawn whole, and can be picked, is only tested.
- The list of families has exactly the living ones, each with its founders.

**Only tested:**

- What the proofs take as given: which tiles make which floor or let a bird through, where the sea is, how wide each nest is, how distance is measured, when a pair counts as living, which nest in a pair's story is its last, and that 30 years are remembered.
- Which newcomers come, that each of them gets one turn, and so that one goes away only when no space fits. The proofs would allow a colony that never grew.
- That all of the nearest spaces are on offer, and, heirs apart, whose turn is next, which of those spaces it takes, and tie-breaks. A slow model replays the newcomers' turns.
- That the page runs the spring on the cliff as it's built, and checks a save as it reads it. That it paints and counts each pair on the cliff once, and lists each family once.
- That no year passes unasked, whether from a held key or from another tab, and what takes the place of a refused save.
- That New stack's warning is in view, that a tap on a bird does nothing else, and that a double click's second half is dropped. Touch is Chromium's emulation, and no real phone has been tried.
- Neighborhoods, their labels and their tidiness, and that colors differ and last.
- That a past year is exactly as it was, which a test compares with copies taken at the time, and that looking changes nothing.
- That a spring doesn't panic on a save that was accepted. A test damages each number of one save in turn. A save's diary is checked only for years before the first or in the future.
- Lifespans, chicks, that a pair's earlier moves and chicks stay as they were written, the family tree that's shown, falling rock, saving and undo, and every count and sentence.
- The drawing, which tests sample at a few pixels. Sound is tested only to start and stop without an error, and nobody has listened to it.

## The code

- site/src/rules/ has the cliff and the colony, with no vars or views. Start at colony.stet, sites.stet, newcomers.stet and heirs.stet. golden/ has saves from earlier releases, which every later one has to read.
- site/src/scene/ paints the canvas, and stages the flights.
- site/src/journal/ has the side panel.
- The rest of site/src/ is the state (game.stet, watching.stet and pointer.stet) and the frame of the page. double_clicks.stet hears every press before its target does.

The page uses Stet's look, icons, dialogs, tabs, toasts, tooltips, shortcuts, data table, tree view, undo and gestures. Of extra/zoomable it uses the zoom rules and the buttons, but not the `Zoomable` frame, in which a drag pans: here a drag builds, and the canvas is repainted sharp at each scale. It leaves widgets/range_slider, which has two thumbs, for the browser's own slider. It leaves extra/panes, since the journal has one good width and moves under the cliff on a phone.
