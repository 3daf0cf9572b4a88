# Ledges for Seabirds

Build a sea stack from rock, ledges, cracks and turf, and let a noisy colony of guillemots, kittiwakes and puffins sort itself into the shapes you leave.

It's a web page, written in Stet, whose pages are experimental. It has been tried only in Chromium.

    stet run --watch    # serves the page, and needs Node 22.15 or later
    stet prove          # proves the rules
    stet test           # runs the tests, many of them in Chromium
    stet release        # writes the site to site/dist

## How to use it

Pick a tool and drag on the cliff, then press **Next spring** or **Let years pass**. Point at a perch to see who it suits and how birds reach it. With **Watch**, pick any bird for its life story and its family tree. The journal has the counts, a diary, the families and some challenges, and the **Field guide** lists the keys. Zoom with the wheel, a pinch or the buttons. The stack and its colony are saved in the browser.

## The rules

From the brief:

1. A returning pair keeps its old site if that site is still suitable.
2. Newcomers choose the fitting space nearest their own kind.
3. Nests take whole units of ledge, and never overlap or exceed its length.
4. Guillemots crowd, kittiwakes take narrow perches, puffins need soil, and all need a clear approach from the sea.

Where the brief is silent, the page decides:

- **Perches.** Floors of one kind that lie side by side make one perch, with 3 units to a tile. Ledges and flat rock make a bracket (1 or 2 tiles) or a shelf (3 or more). The floor of a crack is a hollow, and the top of turf is a cap. The two lowest rows are awash.
- **Species.** A guillemot takes 1 unit of a shelf or a broad hollow, a kittiwake takes 3 of a bracket or a narrow hollow, and a puffin takes 2 of a cap.
- **A clear approach** starts at the water or at either side of the scene. It goes level or upward through air, cracks and ledges, and never down.
- **Nearest** is in a straight line to the closest nest of the same species. A tie goes to the space nearest the pair's last nest or its parents', and then to the highest.
- **A spoiled site** is still its pair's if it's mended before spring. Otherwise the pair chooses again, ahead of the newcomers, or waits offshore. Newcomers that find no room go away.
- **Families.** A pair comes for 8 to 19 springs, and raises at most one chick a year. Some chicks return two years later with a mate. Gales cost chicks on open ledges, but not in hollows or burrows. The diary keeps 30 years, and a line that died out longer ago than that is forgotten.
- **Building.** A tile that's let go in the air drops until it touches something, and whatever is undercut falls into the sea. Undo takes back building, but not years.

## What's proved, and what's tested

These are proved for every cliff and colony, of calls that return:

- No two nests overlap, and a saved colony in which they do is refused.
- After a spring, every living pair whose old site is still suitable has that same site.
- After a spring, every nest is on a suitable site, and so is every nest that's handed to the painter in between. A site is suitable exactly when it's dry, a bird can fly to it, and all of its units are on one floor of its species' kind and breadth.
- A tile counts as having an approach exactly when a flight, as described above, reaches it.
- The space that's chosen for a pair is free and suitable, and no other such space is nearer to a nest of its kind. No pair that seeks a site is left without one while a space would fit it.

These are only tested:

- What those proofs take as given: which tiles make which floor, how wide each nest is, and how distance is measured.
- That a spring asks for each pair's choice in its turn, and that the ring book gives each pair the right species and home.
- Tie-breaks, births and deaths, family trees, falling rock, saving and undo, and every count and sentence.
- The drawing, which tests sample at a few pixels. Sound is tested only to start and stop without an error, and nobody has listened to it.

## The code

- site/src/rules/ has the cliff and the colony, with no vars or views. Start at sites.stet.
- site/src/scene/ paints the canvas, and stages the flights.
- site/src/journal/ has the side panel.
- The rest of site/src/ is the state (game.stet, watching.stet and pointer.stet) and the frame of the page.

The page uses Stet's look, icons, dialogs, tabs, toasts, tooltips, shortcuts, data table, tree view, undo and gestures. Of extra/zoomable it uses the zoom rules and the buttons, but not the `Zoomable` frame, in which a drag pans: here a drag builds, and the canvas is repainted sharp at each scale. It leaves extra/panes, since the journal has one good width and moves under the cliff on a phone.
