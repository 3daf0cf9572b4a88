# Reviews

## 2027-01-09, of commit 7b0167e

One bug, and five gaps for the owner to decide. All were seen in the built page, in Chromium. Columns and rows count from 0, at the left and at the sea.

### Bug: on a small screen, New stack erases the colony without showing its warning

- **Input.** Open the page at 375 by 553 with a touch screen, which is a small phone inside its browser's bars. Build a little and pass two springs. Tap the mountain in the header, which has no label at that width, and then tap the picture of the Great Arch.
- **Right answer.** "This replaces your cliff, your colony and its history. It can't be undone." is in view when the dialog opens. It's the only warning, and the browser has the only copy of the stack.
- **What happened.** The dialog opened scrolled to its foot, with its title and the warning out of sight. It showed just the three stacks and "Keep my stack". The tap replaced year 10 with "Before the birds", and nothing brings it back.
- **Where.** The warning is also wholly hidden at 360 by 560 and 320 by 454, and at every landscape size that I tried of 350 or less in height, such as 844 by 340. It shows at 390 by 664 and 360 by 640. At 750 by 342 and 800 by 304, "A low skerry" opens right where the New stack button was, so two taps on that spot, 0.6 s apart, erased the colony. Taps 0.35 s apart didn't.

### For the owner to decide

1. **Should an heir be sent elsewhere, when its site then goes to someone else that same spring?** This is README.md's first open question. On a first visit, pass springs until year 32. Cora & Bram have died, and their kittiwake site on row 8, column 22 is free. Their chick, Dilys & Murdo, settles on row 6, column 26, and the very next newcomer, Freya & Ninian, takes the site. README.md's 2,070 of 2,086 is right, but all 16 of the other heirs lost their sites this way. The ticket says that an heir takes that very site, and the brief that newcomers take the nearest space.
2. **May strangers take part of an heir's site, and leave it no nest at all?** The ticket makes an heir an ordinary chick if "an earlier heir" has taken any of its site. README.md says "an earlier newcomer", and doesn't ask about it. Take the cap of the ticket's case 6. Puffins of family A keep 30, 36 and 38, and B keeps 40. B's pair on 33 has died, and its chick returns with a chick of the pair on 36 and a pair of strangers. The strangers take 32, A's chick takes 34, and the heir goes away. With random building every year, 6 of 3,714 heirs were turned away, and 34 nested elsewhere.
3. **Should the years stop when the colony can't be saved?** The page says "Your changes couldn't be saved on this device.", and the years go on. With storage full, year 13 was year 9 again after a reload. Play alone can get there, since every ancestor is kept: a cliff of nothing but ledges, with 1,344 nests, outgrew Chromium's storage at about year 2,550, which is over six hours of Let years pass. The Great Arch used under a tenth of it in 3,000 years.
4. **Should New stack get past a large damaged save?** A refused save that fills over half of the storage can't be put aside, so no colony is ever saved again. I cut a full cliff's save short at 3 million characters, started a skerry and passed a spring. The page said that it couldn't save, and a reload lost the colony. Nothing in the page clears this.
5. **Is it all right that another tab's spring can cancel a new colony?** README.md says that this takes "the same instant", but it's as long as a spring takes, which is a quarter of a second on a full cliff. I started a skerry 0 to 160 ms after another tab began a spring there. All four times, both tabs ended with the old colony on the skerry, in year 1009 with 1,374 pairs offshore, and said nothing. At 400 ms it worked.

### Smaller things

- At 1280 by 800, a founder's family tree cuts names to two letters by about the 15th generation, and its rows are blank from about the 20th. A first visit's colony has 20 generations by year 150.
- A double click on a stack in the New stack dialog also uses the tool on the new cliff. Undo takes it back.
- README.md's last limit says "the release before this one", but means the releases from before Look back.

### Tried, and found right

- 165 springs with random strokes and Undo, against a separate model of suitable sites, keeping, homecomings, nearest spaces and counts. With them, 311 cards for taking over and generations, and 54 past years against what the journal had shown at the time.
- 3,000 years on the Great Arch and 1,000 on a full cliff, and then building, undercutting everything, trees and Look back. A spring on the full cliff takes about 0.2 s, and memory stays level.
- Held keys, keys in dialogs, in the tree and on the slider, both mouse buttons at once, a release outside the canvas, and the wheel during a stroke.
- A second tab, a frozen tab, and going back to the page after another tab had built.
- Saves that were cut short, or had overlapping nests, a missing founder or a low counter. Each was refused, told of and put aside.

I didn't listen to the sound, or try another browser or a real phone.
