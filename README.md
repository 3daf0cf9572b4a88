# Ledges for Seabirds

This is a web page on which a birdwatcher gets to design the cliff. You build a sea stack from rock, ledges, cracks and turf, and a noisy colony of guillemots, kittiwakes and puffins sorts itself into the shapes that you leave. Pairs come back to their old places each spring, so the colony grows in neighborhoods, and you can trace every bird's family.

## Start it

The page is written in Stet. With Stet and Node 22.15 or later installed, run this in the project's folder, and open the address that it prints, which is usually http://127.0.0.1:8080.

    stet run --watch

A first visit opens on the Great Arch, in year 8. Your stack and its colony are saved in the browser.

## Grow a first colony

1. Press **New stack**, and pick **A low skerry**. This replaces the stack that you had. The journal says "Before the birds", and has room for up to 18 guillemots on the skerry's flat top.
2. Pick **Turf**, and click just above the left end of that top. That makes a cap for puffins.
3. Pick **Rock**, and click just to the right of the turf. That makes a narrow perch for kittiwakes. There's now room for up to 12 guillemots, 1 kittiwake and 1 puffin.
4. Press **Next spring**. Three pairs of guillemots nest, with one of kittiwakes and one of puffins. The diary says "5 pairs nested for the first time and 4 found no room."
5. Pick **Watch**, and click the puffin on the turf. Nessa & Rory's card says "In their first spring at this site."
6. Press **Next spring** again. The card now says "At the same site for 2 springs running."

From here, drag with any tool to make more room, and press **Let years pass**. Point at a perch to see who it suits and how birds reach it, and zoom with the wheel, a pinch or the buttons. The journal has the counts, a diary, the families and some challenges. **Look back** slides through the diary's years, and the **Field guide** explains the birds and lists the keys.

## The rules

These four come from the brief in SPEC.md. The rest are what the page decides where the brief is silent.

1. A returning pair keeps its old site if that site is still suitable.
2. Newcomers choose the fitting space nearest their own kind.
3. Nests take whole units of ledge, and never overlap or exceed its length.
4. Guillemots crowd, kittiwakes take narrow perches, puffins need soil, and all need a clear approach from the sea.

### Where birds can nest

Floors of one kind that lie side by side make one perch, with 3 units to a tile. Ledges and flat rock make a *bracket* of 1 or 2 tiles, or a *shelf* of 3 or more. The floor of a crack is a *hollow*, and the top of turf is a *cap*. The two lowest rows are awash.

| Species | Units to a nest | Nests on |
|-|-|-|
| Guillemot | 1 | a shelf or a broad hollow |
| Kittiwake | 3 | a bracket or a narrow hollow |
| Puffin | 2 | a cap |

A clear approach starts at the water or at either side of the scene. It goes level or upward through air, cracks and ledges, and never down.

### Who gets which site

Each spring gives out sites in this order.

1. **Pairs keep their sites.** A site that building has spoiled is still its pair's if it's mended before spring.
2. **Waiting pairs come home.** A pair that's waiting offshore takes the very site that it last nested on, if that suits it and overlaps no nest that's kept. Where two old sites overlap, the pair that first arrived earlier gets its own.
3. **Displaced and waiting pairs take turns,** in the order that they first arrived. A tie between spaces goes to the one nearest the pair's last nest, and then to the highest. A pair waits offshore if no space fits.
4. **Newcomers take turns:** the guillemots, then the kittiwakes, then the puffins. The order of their turns is their order of arrival, and those that find no room go away.

At any turn, the spaces *on offer* are the fitting ones that are nearest, in a straight line, to a nest of the same species. The newcomer who goes next is the first of these that applies.

1. **An heir whose site is on offer** takes that very site. Among such heirs, the one whose parents arrived first goes first.
2. **Strangers** go while fewer than four families of their species have nests, counting strangers who have just settled. They take the highest space on offer, and then the leftmost.
3. **The returning chick whose family has a nest closest to an offered space** takes that space. Nests just taken count, and a family without nests measures from the parents' last nest before this spring. Ties go to the least distance from that parents' nest, the higher space, the leftmost, and then the parents that arrived first.
4. **Any other strangers** go last, and choose as strangers do above.

A returning chick is an *heir* if its parents have died, this spring or earlier, and the last site that they nested on suits it and is free when the newcomers' turns begin. So an heir never takes a site from a living pair. It's an ordinary chick once an earlier newcomer has taken any of its site, and at each turn when another space is nearer its kind. The brief's rule wins there, so an heir may settle elsewhere, or be turned away.

### Families

- A pair comes for 8 to 19 springs, and raises at most one chick a year. Some chicks return two years later with a mate. Gales cost chicks on open ledges, but not in hollows or burrows.
- The diary keeps 30 years, and a line that died out longer ago than that is forgotten.
- A family is given one of eight colors at its founding, and keeps it. It's one that no living family of its species has, if there is one, and otherwise the one that the fewest living pairs of its species have. The families of an older save get theirs in the same way, in the order of their founding.
- Two nests of one family are linked if they're at most three of their own widths apart. A whole linked group of three or more is a *neighborhood*, and a spoiled site drops out of it at once.
- Heirs may make neighborhoods less tidy, since an outlying site stays in its own family. Over 20 colonies on the Great Arch, the nest next door has to be family for at least 63% of nests after 30 springs, and 65% after 40.

### What the journal tells

- **A homecoming** is counted in the diary among the pairs that came back to their old sites, and the pair's card and story tell of it.
- **A move back** to any other site of a pair's own past is a move in its story and in the diary, and its card says "Back at a site that they've had before." for that spring. After a move back or a homecoming, the pair's springs running start again at 1.
- **A pair took over its parents' site** if its first nest was their last, and they had died by then, in an older save too. Its story then begins "Took over their parents' old site". While it's on the cliff at that site, even after a time away, its card says for how many generations the site has been in the family. That's 2, and one more for each ancestor in an unbroken line who took over this same site.
- **Neighborhoods** are listed largest first, and then by their earliest pair's arrival. The Families view outlines and labels each, and highlights the one that the followed pair is in. A label that would overlap one earlier in the list moves to the other side of its neighborhood, or else is left out.
- **A family tree** shows six generations at most, beginning with the followed pair's great-grandparents, whose own parents are named above it. Picking any row follows that pair, and so does opening one of the deepest, so the tree leads to every remembered pair of the family and back. In a window at least 360 wide, each row has its whole name and years, on more lines if need be.

### Building, and passing the years

- No tile changes unless someone asked for it. A tool works only on tiles that are at least partly in view, and a drag that leaves the view carries on when it comes back.
- A tile that's let go in the air drops until it touches something, and whatever is undercut falls into the sea, in view or not.
- Undo takes back building, but not years.
- No year passes on a stack unless someone asked for it on that stack, so starting a new one stops the years in every tab.

### Looking back

- The slider offers each year of the diary whose cliff was kept, which an older save's weren't, and then Now.
- A year shows the cliff as that spring found it, and every pair at its nest of that year. The journal, the captions and the postcard are that year's, and tell of nothing later. A followed pair stays followed, and is "Not here yet." before its arrival.
- Looking changes nothing, and cheers no challenge. It stops this tab's years, ends a stroke that's under way, and disables building, Undo, Redo and the calendar. The pointer watches, and the tool and the undo history are there again at Now.
- The page returns to Now when its year leaves the diary, at a reload, and at a new stack in any tab.

### Presses and keys

- Picking a bird on the cliff follows its pair, brings its card into view with the name showing, and does nothing else.
- A double click or tap does just what one does, if its first half closes a dialog, uncovers the cliff, or scrolls the page to a bird's card. The second half is any press within half a second, at about the same spot. Quick presses on one button, or on the cliff, all count.
- A press of N passes one year, however long it's held, while Undo and Redo repeat.
- New stack replaces a stack only with its warning in view. The dialog's title and warning stay put while the stacks scroll under them, and toasts are hidden while it's open. No stack is ever where the New stack button was, and the focus begins on "Keep my stack".

### Saving

- When the browser can't save, the page says so and goes on, and so do the years. What wasn't saved is tried again at the next stroke or spring.
- A damaged save is refused whole, and so is one whose year or next id is over 10^15, which play can't reach. The page says so, and stops the years.
- A refused colony gives way to an empty one on the same cliff, at "Before the birds", and a refused cliff gives way to the Great Arch. A tab that was already open keeps what it had.
- Saving over a refused save first puts its text aside in the browser's storage, as `colony.unread` or `cliff.unread`, with `.2` and so on for later ones. If there's no room for that copy, the text stays where it is, and saving fails. A damaged save is never thrown away to make room.

## Limits

Stet's pages are experimental. This one has been tried only in Chromium, with touch emulated and never on a real phone, and nobody has listened to its sound.

### Known faults

- After the browser's graphics restart, the rock can be missing until the scene next changes.
- A stroke goes on if a mouse's release never reaches the page. That has only been simulated.
- On a phone, a swipe that begins on the slider looks back, and picking a bird scrolls away from the cliff.
- The families' swatches are blank in forced colors, and wide scroll bars make the Families tables scroll sideways.
- A very short window, such as 980 by 260 with a touch screen, leaves the cliff no height.

### Storage

- There's no export or import. The browser has the only copy, a browser that's killed can lose its last minute, and nothing in the page brings back a save that was put aside.
- A cliff of nothing but ledges outgrows the storage at about year 2,550, since every ancestor is kept. The Great Arch uses under a tenth of it in 3,000 years.
- A refused colony that fills over half of the storage can't be put aside, so no colony is saved after it, even on a new stack.
- Tabs share the stack through the storage, which has no lock. Two may clash for as long as a spring takes, which is up to about a quarter of a second. One's change may then be lost, even a new stack's colony. A new stack that couldn't be saved doesn't reach the other tabs.

### History, and old or edited saves

- A past year's diary and family trees leave out the years and the lines that have been forgotten since. Nobody who was living in that year is left out.
- A diary that was written before there were homecomings keeps its counts, in which a pair that came back after a wait has moved house.
- A tab that's still running a release from before Look back drops the kept cliffs and colors when it saves a spring.
- A save whose diary or lifespans were edited by hand is accepted, even with made-up counts, diary years that repeat or are out of order, or a pair that lives for centuries. A diary is checked only for years before the first or in the future.
- A save that was edited into an impossible past, such as two pairs on one site, opens too, but the slider skips back to Now from such a year.

## What's proved

The proofs hold for every cliff and colony. They're about the rules, and not about what the page draws or says, and they don't rule out a panic or a hang. The *ring book* is the colony's record of its pairs, living and dead.

**Of the cliff**

- A site is suitable exactly when it's dry, a bird can fly to it, and all of its units are on one floor of its species' kind and breadth.
- A tile has a clear approach exactly when a level or climbing flight from the sea reaches it.
- A stroke uses its tool only on the tiles that it's told are in view.

**Of every colony,** even a past year's. A saved one is checked for these each time that it's read.

- No two nests overlap.
- Every nest belongs to a living pair of its species, and the ring book agrees on where each living pair is.
- Every pair but a family's founders has its parents in the book, of the same family and species and one generation back. A family has only one founding pair.
- The book lists the pairs in their order of arrival.
- A pair's moves and chicks are in order, at most one of each to a year, within its life and not in the future.

**Of every spring**

- Every nest is on a suitable site.
- A returning pair keeps last spring's site if that's still suitable.
- A waiting pair gets its old site back if that's suitable, unless it overlaps a nest that another pair kept, or the homecoming of a pair that arrived earlier.
- Every other pair with a nest took the space nearest its kind, of those that fitted when its turn came. Homecomings are first, then displaced and waiting pairs, and then newcomers.
- No living pair waits while a space would fit it, or would but for this year's newcomers.
- So an heir never takes a site that a living pair keeps or comes home to, or one that a pair left waiting could have had.
- No species is missing from a cliff that has room for it.
- A new pair or family never gets the number of an earlier one, even one that's forgotten. No pair's species, parents or family ever changes.
- The book forgets exactly the pairs that were last seen over 30 years ago and have no offspring left in it.

**Of heirs.** These don't promise an heir its parents' site, and some heirs don't get it.

- When any heir's site is among the spaces on offer, the step that picks the next newcomer picks an heir, and its own site. It's the one of those whose parents arrived first.
- In the step that settles the newcomers, nobody takes exactly an heir's site before its turn, except an heir to the same site whose parents arrived no later.
- A pair counts as having taken over a site exactly when that was its first nest and its parents' last, and they had died by then.

**Of the journal**

- Between springs, the pairs on the cliff are exactly those whose sites are still suitable.
- Tracing a pair back through the book always ends at the founders of its family, and skips no generation.
- The pairs that are chosen for a family tree span six generations at most, and include the followed pair, its parents and all of its remembered offspring.
- The list of families has exactly the living ones, each with its founders.

## What's only tested

Every rule that isn't listed above is only tested. These are the gaps that matter most.

- **The proofs' definitions.** They take as given which tiles make which floor or let a bird through, where the sea is, how wide each nest is, how distance is measured, when a pair counts as living, which nest in a pair's story is its last, and that 30 years are remembered.
- **Newcomers.** Tests cover which ones come, that each gets one turn, and so that one goes away only when no space fits. The proofs would allow a colony that never grew.
- **Turns.** A slow model replays whole springs. It checks that all of the nearest spaces are on offer, whose turn is next, which space it takes and the tie-breaks, and so that the spring follows the two proved steps about heirs.
- **Families.** Tests cover lifespans, chicks, a site's generations, neighborhoods and their tidiness, that colors differ and last, and that a pair's earlier moves and chicks stay as they were written.
- **Looking back.** Each past year is compared with a copy that was taken at the time, and looking is tested to change nothing.
- **Saves.** Tests cover saving, that the page checks a save as it reads it, and what takes the place of a refused one. One damages each number of a save in turn, to see that a spring doesn't panic on any that's accepted.
- **Building and the years.** Tests cover which tiles are in view, falling rock and Undo, that the page runs the spring on the cliff as it's built, and that no year passes unasked, whether from a held key or from another tab.
- **Presses.** Tests cover that New stack's warning is in view, that a tap on a bird does nothing else, and that a double click's second half is dropped.
- **What the page shows.** Tests read back the counts and sentences, that each pair and each family appears once, and that a family tree's rows are whole and can be picked. They sample the drawing and its labels at a few pixels. Sound is tested only to start and stop without an error.

## The code

    stet prove      # proves the rules
    stet test       # runs the tests, many of them in Chromium, in about five minutes
    stet release    # writes the site to site/dist

The program is in site/src/, and its styles are in site/style.css.

**rules/** has the cliff and the colony, with no vars or views. To follow a spring, read these in order.

| File | What it has |
|-|-|
| colony.stet | The colony that's saved. Its parts are spring.stet, past.stet for looking back, and residents.stet for the journal's counts. |
| spring.stet | The spring that the page calls, with the colony's rules as its claims. |
| returning.stet | The first half of a spring, for the pairs that have nested before. |
| newcomers.stet and heirs.stet | The second half, and who goes next in it. |
| turns.stet | How a pair takes a turn, in either half. fairness.stet says what a fair one is. |
| sites.stet and ring_book.stet | Who nests where, and the record of the pairs. recording.stet writes each year into that. |

The rest is the page.

- **game.stet** is the stack that's shown. **game/** saves it and changes it, in saving.stet, building.stet, calendar.stet and looking_back.stet.
- **watching.stet** knows which pair is followed, and **pointer.stet** acts on the canvas's presses and keys. **stray_presses.stet** hears every press first, and drops those that nobody aimed.
- **app.stet** is the frame of the page, **scene/** paints the canvas and stages the flights, and **journal/** is the side panel.

A file's tests are beside it, in the .tests file of the same name. rules/spring.tests is the slow model, so keep it apart from the code that it checks. Three files have only helpers.

- **rules/layout.tests** lays out a colony by hand.
- **rules/samples.tests** has cliffs, grown colonies and the saves in rules/golden/. Those are from earlier releases, and every later one has to read them.
- **visitor.tests** opens the page, and reads it back.

The page uses Stet's look, icons, dialogs, tabs, toasts, tooltips, shortcuts, data table, tree view, undo and gestures. Of extra/zoomable it uses the zoom rules and the buttons, but not the `Zoomable` frame, in which a drag pans: here a drag builds, and the canvas is repainted sharp at each scale. It leaves widgets/range_slider, which has two thumbs, for the browser's own slider. It leaves extra/panes, since the journal has one good width and moves under the cliff on a phone.
