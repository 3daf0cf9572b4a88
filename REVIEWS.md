# Reviews

## 2027-01-09, of commit 7b0167e

One bug, and five gaps for the owner to decide. All were seen in the built page, in Chromium. Columns and rows count from 0, at the left and at the sea.

### Bug: on a small screen, New stack erases the colony without showing its warning

- **Input.** Open the page at 375 by 553 with a touch screen, which is a small phone inside its browser's bars. Build a little and pass two springs. Tap the mountain in the header, which has no label at that width, and then tap the picture of the Great Arch.
- **Right answer.** "This replaces your cliff, your colony and its history. It can't be undone." is in view when the dialog opens. It's the only warning, and the browser has the only copy of the stack.
- **What happened.** The dialog opened scrolled to its foot, with its title and the warning out of sight. It showed just the three stacks and "Keep my stack". The tap replaced year 10 with "Before the birds", and nothing brings it back.
- **Where.** The warning is also wholly hidden at 360 by 560 and 320 by 454, and at every landscape size that I tried of 350 or less in height, such as 844 by 340. It shows at 390 by 664 and 360 by 640. At 750 by 342 and 800 by 304, "A low skerry" opens right where the New stack button was, so two taps on that spot, 0.6 s apart, erased the colony. Taps 0.35 s apart didn't.

### For the owner to decide

1. **Should an heir be sent elsewhere, when its site then goes to someone else that same spring?** This is README.md's first open question. On a first visit, pass springs until year 32. Cora & Bram have died, and their kittiwake site on row 8, column 22 is free. Their chick, Dilys & Murdo, settles on row 6, column 26, and the very next newcomer, Freya & Ninian, takes the site. README.md's 2,070 of 2,086 is right, but all 16 of the other heirs lost their sites this way. The ticket says that an heir takes that very site, and the brief that newcomers take the nearest space.
2. **May strangers take part of an heir's site, and leave it no nest at all?** The ticket makes an heir an ordinary chick if "an earlier heir" has taken any of its site. README.md says "an earlier newcomer", and doesn't ask about it. Take the cap of the ticket's case 6. Puffins of family A keep 30, 36 and 38, and B keeps 40. B's pair on 33 has died, and its chick returns with a chick of the pair on 36 and a pair of strangers. The strangers take 32, A's chick takes 34, and the heir goes away. With random building every year, 6 of 3,714 heirs were turned away, and 34 nested elsewhere.
3. **Should the years stop when the colony can't be saved?** The page says "Your changes couldn't be saved on this device.", and the years go on. With storage full, year 13 was year 9 again after a reload. Play alone can get there, since every ancestor is kept: a cliff of nothing but ledges, with 1,344 nests, outgrew Chromium's storage at about year 2,550, which is over six hours of Let years pass. The Great Arch used under a tenth of it in 3,000 years.
4. **Should New stack get past a large damaged save?** A refused save that fills over half of the storage can't be put aside, so no colony is ever saved again. I cut a full cliff's save short at 3 million characters, started a skerry and passed a spring. The page said that it couldn't save, and a reload lost the colony. Nothing in the page clears this.
5. **Is it all right that another tab's spring can cancel a new colony?** README.md says that this takes "the same instant", but it's as long as a spring takes, which is a quarter of a second on a full cliff. I started a skerry 0 to 160 ms after another tab began a spring there. All four times, both tabs ended with the old colony on the skerry, in year 1009 with 1,374 pairs offshore, and said nothing. At 400 ms it worked.

### Smaller things

- At 1280 by 800, a founder's family tree cuts names to two letters by about the 15th generation, and its rows are blank from about the 20th. A first visit's colony has 20 generations by year 150.
- A double click on a stack in the New stack dialog also uses the tool on the new cliff. Undo takes it back.
- README.md's last limit says "the release before this one", but means the releases from before Look back.

### Tried, and found right

- 165 springs with random strokes and Undo, against a separate model of suitable sites, keeping, homecomings, nearest spaces and counts. With them, 311 cards for taking over and generations, and 54 past years against what the journal had shown at the time.
- 3,000 years on the Great Arch and 1,000 on a full cliff, and then building, undercutting everything, trees and Look back. A spring on the full cliff takes about 0.2 s, and memory stays level.
- Held keys, keys in dialogs, in the tree and on the slider, both mouse buttons at once, a release outside the canvas, and the wheel during a stroke.
- A second tab, a frozen tab, and going back to the page after another tab had built.
- Saves that were cut short, or had overlapping nests, a missing founder or a low counter. Each was refused, told of and put aside.

I didn't listen to the sound, or try another browser or a real phone.

## 2027-01-09, second review, of commit 2305ab4

Two bugs, and one question for the owner. The code is the same as in the review above, so its findings are still open, and I looked elsewhere. All were seen in the built page, in Chromium.

### Bug 1: on a phone or a tablet, one tap on a bird can spend years

- **Input.** Make a first visit at 412 by 785 with a touch screen. Tap Watch. Then tap, just once, the kittiwake on row 13, column 17, which is 258 pixels from the left and 166 from the top.
- **Right answer.** Effie & Magnus's card opens, and it's still year 8. README.md says "No year passes on a stack unless someone asked for it on that stack", and Undo can't take a year back.
- **What happened.** The page jumped down to the card, and the same tap also pressed Let years pass, which was now under the finger. It was year 9 at once, and year 11 twenty seconds later, and still after a reload. It happened on every try, both with touch events and with Chromium's emulation of a finger by the mouse.
- **Where.** The tap presses whatever the jump brings under it. I tapped each of the 64 opening birds, each on a new first visit:

| Window | Taps that went wrong | What they did |
|-|-|-|
| 390 by 844 | 16 | 6 set the years going, 7 swapped Watch for a building tool, and 3 hid the card |
| 412 by 785 | 6 | 4 set the years going, 1 took up Ledge, and 1 hid the card |
| 430 by 740 | 3 | 1 set the years going, and 2 hid the card |
| 820 by 1106 | 10 | 1 set the years going, 1 pressed Next spring, 5 took up a building tool, and 3 looked back at year 2 or 6 |
| 844 by 390 | 18 | Each showed another pair's card. Wren & Fergus, on row 9, column 5, gave Ailsa & Finlay's |

None went wrong at 390 by 664, at 1280 by 800, or with a mouse at 412 by 785.

### Bug 2: the rock vanishes when the browser's graphics restart

This one is minor, and loses nothing.

- **Input.** Make a first visit at 1280 by 800 with the canvas accelerated. I started Chromium with `--enable-gpu --enable-gpu-rasterization --ignore-gpu-blocklist --use-angle=swiftshader --enable-unsafe-swiftshader`. Then restart its graphics, as a driver's reset would, by the DevTools command `Browser.crashGpuProcess`.
- **Right answer.** The whole scene is back once the browser has restored the canvas.
- **What happened.** The sky, the sea and the birds came back, but no rock or turf did, so the colony nested in midair. It was still so 18 seconds later, after the pointer had moved over it. Next spring brought the rock back.

### For the owner to decide

**Should a pair that moves back to an earlier site be "In their first spring at this site."?** Start a low skerry, and pass three springs. Drag Rock along row 2 from column 11 to 16, pass a spring, Undo, and pass another. Ailsa & Finlay are back on the very unit that they had in years 1 to 3, and their card calls it their first spring there. That's untrue, but it isn't a homecoming as README.md defines one, and story.tests expects these words.

### Smaller things

- On a phone, picking a bird scrolls the whole cliff out of view, with the marks that show its family. At 390 by 664, all 64 opening birds did.
- On a phone, a swipe to scroll that begins on the Look back slider also goes to a past year.
- If a mouse's release never reaches the page, the stroke goes on with no button held. One pass with Chisel left 5 of 64 pairs nesting. I could only simulate the lost release.
- At 1280 by 800, with scroll bars that take up room, the two tables in Families are too wide for the journal. They scroll sideways, and their own scroll bars are mostly hidden.
- In forced colors, the families' swatches are blank.

### Tried, and found right

- Saves that I played to year 39 in three earlier builds (3c60ed7, 4d6c8e1 and 8caa786), with moves and waiting pairs. Each opened with the same counts and diary, kept its pairs' moves through two more springs, and offered the right years to look back at.
- The list of neighborhoods in each of 300 springs, against a separate model. No family's color changed, and none of 36 new families took a color that it shouldn't have. I checked the challenges in the last year, and sorted the families by each column.
- A spring in which 617 pairs moved house at once, which took under half a second.
- Storage that the browser blocks altogether. The page plays on, and says that it can't save.
- Postcards on a phone, dark mode, Caps Lock and the number pad, and windows from 1 by 1 to 5000 by 3000.
- The sound's level for 30 seconds on a full Great Arch, which peaked at a fifth of full scale, and switching it 22 times.

I didn't listen to the sound either, or try another browser or a real phone.
