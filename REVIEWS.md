# Reviews

## 2027-01-08, at bd7951a

A second look at the same code, so the review below still stands. Two more bugs, both on a touch screen, and four more gaps. Touch was Chromium's emulation of a 390 × 844 phone, and not a real one.

### Bug 1: scrolling past the sliders changes a jar's habit, and can end its culture

**Input.** In a new kitchen, on a phone:
1. Discard all of Clover, and split Agnes into Clover.
2. Scroll down toward the microscope by a swipe straight up, with a finger that happens to land on the left end of the "Keep" slider.
3. Wait a week, and bake a Country loaf from 50 g of each twin at 9 h warm.

**Right answer.** The page scrolls and no habit changes, since nothing was slid or tapped. Without the swipe, both twins show 250 g and +122%, and both score 93.

**What it did.** The page scrolled, and Agnes's "Keep" went from 50 g to 0 g and was saved, with no message. Her routine then threw out her whole culture at its next feeding.

| After the week | Agnes | Clover |
|-|-|-|
| Weight and rise | 200 g, +2% | 250 g, +122% |
| Vinegar rods | none | 87% |
| Score | **0** | **93** |

A swipe from elsewhere on a track sets another amount. All six that were tried, on "Keep", "Flour" and "Water", changed the habit. The sliders lie across the middle of the screen, on the way to the microscope and the chart. A bare slider in Chromium jumps in the same way, but here the jump is a saved step. The slider does show its new amount, and Undo is there until a reload.

### Bug 2: a double tap on "Split in two" gives the twins different habits

**Input.** In a new kitchen, on a phone, discard all of Clover. Scroll just far enough to reach Agnes's "Blend", open it, choose Clover, and tap "Split in two" twice, 80 to 250 ms apart.

**Right answer.** Twins with the same habit, and one Undo that takes back the split, as the ticket says. That's what one tap gives, and a mouse's double click leaves them alike too.

**What it did.** The second tap moved the slider that had been behind the dialog. Agnes is now fed 60 g of flour and Clover 100 g, with no message, and one Undo leaves the split in place. A week later, Agnes has 210 g, +89% and 31% vinegar rods, and Clover has 250 g, +122% and 87%. What's hit depends on the screen and the scroll: at 360 × 740 her water became 115 g, and at 375 × 667 nothing changed.

### Gaps for the owner to decide

1. **The ledger's "Jar" filter hides what was poured into that jar.** Split Agnes into an emptied Clover, and filter by Clover. The newest line discards all 250 g, and the lines add up to nothing, while the table above has 124 g in Clover. The pour is listed only under Agnes, though a search for "Clover" finds it.
2. **A second wait drops the rest of the first.** Two quick clicks on "6 hours" pass 7 hours, and two on "A day" pass 25. Neither the page nor README.md says so.
3. **A starter that's six hours old wins a rosette.** Discard all of Agnes, feed her, and wait 6 hours, when she shows +2%. A Country loaf from 100 g at 16 h warm scores 99, with no culture raised at all.
4. **A click that changes nothing uses up an Undo.** Feed Agnes, click "Window", where she already is, and Undo. Nothing seems to happen, and she's still fed.

### What else was tried, with no bug found

- **The proved rules, on the built page:** 672 random steps by its controls, with 96 splits and 72 loaves, checked by a separate script for weights, balances, where strains came from, the headline and the score. All 63 Undos gave back the very kitchen, and all 67 remedies that were followed got the score that she said.
- **Twins,** through a caller that isn't committed: 150 pairs that were poured from, split again, fed, moved and baked alike. They always read alike, and so did their 249 pairs of loaves.
- **Her words** for jars that were just started, or neglected for up to four weeks.
- **The browser:** dark mode, storage that's blocked (it warns and plays on), the bake dialog in windows down to 320 × 256, the Blend and Bake dialogs by keyboard, a slider dragged out of its dialog, double taps on each button that opens a dialog, a week's wait with the icebox's warning showing, and memory over 180 changes of room.

## 2027-01-08, at 6a940d5

One bug, and four gaps for the owner to decide.

### Bug: twins that are given the same pour stop being alike

**Input.** In a new kitchen:
1. Discard all of Clover, and split Agnes into Clover.
2. Pour 5 g of Boris into Agnes, and then 5 g of Boris into Clover. Let no time pass between the two.
3. Wait 24 hours, reading both jars on the way.
4. From each twin, bake a Country loaf with 50 g of starter, the usual flour, 350 g of water, 7 h warm and no cold proof.

**Right answer.** The same readings and the same loaf, since every step was done to both. The ticket and README.md say that twins that are treated alike "read alike hour after hour, and bake the same loaf", and neither leaves out pours.

**What it did,** in Chromium, with no warning:

| | Agnes | Clover |
|-|-|-|
| Rise after 3 hours | +115% | +114% |
| Acid after 9 hours | 5.8 g/kg | 5.9 g/kg |
| Acid after 24 hours | 3.3 g/kg | 3.4 g/kg |
| The loaf's height, air and widest hole | 79 mm, 36%, 20 mm | 78 mm, 35%, 22 mm |
| Its score | **56** | **50** |

Someone who had also changed one habit would put those 6 points down to it. Pours of 15, 25 and 35 g part the twins too. Over 1,350 pairs of loaves after such pours, 35 differed in score, and 6 points was the most.

### Gaps for the owner to decide

1. **The baker blames a good starter for the flour.** In a new kitchen, bake a Country loaf from 100 g of Agnes, with 500 g of rye, 300 g of water and 9 h warm. It's 68 mm high and scores 60, and she says "Timing won’t mend this. It needs a starter with livelier yeast. Feed yours often, and keep it out of the cold." Undo it and change only the flour to white, and the same starter gives 119 mm and 100. README.md says that she leaves the flour to you and that her tips are rules of thumb, but this one sends you off to mend a jar that's fine.
2. **One loaf from one twin puts their luck out of step.** Split Agnes into an emptied Clover, bake 50 g of Agnes, and discard 50 g of Clover to even them up. They read alike, yet a Country loaf from 50 g at 5 h warm then scores 17 from Agnes and 14 from Clover. That follows README.md's rule, but nothing on the page says so.
3. **A split isn't the ticket's "exactly half" when a gram is odd.** A new kitchen's Agnes, at 250 g, becomes 124 g and 124 g, and 2 g are discarded. The dialog says so first, and the ledger has the line.
4. **Small feedings never clear an old flour.** Feed Boris white every 12 hours, keeping 100 g and adding 10 g each of flour and water. After eight weeks he still has 3 g of rye. An earlier ticket accepted this, and README.md gives it as a limit.

### What else was tried, with no bug found

- **The rules,** through a caller that isn't committed: a loaf from each jar of 2,500 random kitchens, aged up to four weeks, with her words sorted by fault and cause, and the kitchen saved and read back after each. Also every amount of water on 768 recipes, "For the peak" on 4,500 jars, and the chart's shares against the microscope's.
- **Doing things twice, and taking them back,** in Chromium: double clicks on Bake and on Discard, Undo after starting over, Undo from a later page of the ledger, and the bake dialog's sliders as the jar and the order change.
- **Saved work:** full storage, a save that's cut short, and kitchens of 30 loaves written by the rules of three earlier versions. With 400 loaves, a week's wait took 9 s and the bakery opened in 0.4 s.
- **Two tabs:** a change in one while the other has a dialog open, is frozen, or has been left and is reached again by Back.
- **Widths** from 280 to 1280 px. The bread book's score always shows.
