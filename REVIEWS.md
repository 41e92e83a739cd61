# Reviews

## 2027-01-08, at 6a940d5

One bug, and four gaps for the owner to decide.

### Bug: twins that are given the same pour stop being alike

**Input.** In a new kitchen:
1. Discard all of Clover, and split Agnes into Clover.
2. Pour 5 g of Boris into Agnes, and then 5 g of Boris into Clover. Let no time pass between the two.
3. Wait 24 hours, reading both jars on the way.
4. From each twin, bake a Country loaf with 50 g of starter, the usual flour, 350 g of water, 7 h warm and no cold proof.

**Right answer.** The same readings and the same loaf, since every step was done to both. The ticket and README.md say that twins that are treated alike "read alike hour after hour, and bake the same loaf", and neither leaves out pours.

**What it did,** in Chromium, with no warning:

| | Agnes | Clover |
|-|-|-|
| Rise after 3 hours | +115% | +114% |
| Acid after 9 hours | 5.8 g/kg | 5.9 g/kg |
| Acid after 24 hours | 3.3 g/kg | 3.4 g/kg |
| The loaf's height, air and widest hole | 79 mm, 36%, 20 mm | 78 mm, 35%, 22 mm |
| Its score | **56** | **50** |

Someone who had also changed one habit would put those 6 points down to it. Pours of 15, 25 and 35 g part the twins too. Over 1,350 pairs of loaves after such pours, 35 differed in score, and 6 points was the most.

### Gaps for the owner to decide

1. **The baker blames a good starter for the flour.** In a new kitchen, bake a Country loaf from 100 g of Agnes, with 500 g of rye, 300 g of water and 9 h warm. It's 68 mm high and scores 60, and she says "Timing won’t mend this. It needs a starter with livelier yeast. Feed yours often, and keep it out of the cold." Undo it and change only the flour to white, and the same starter gives 119 mm and 100. README.md says that she leaves the flour to you and that her tips are rules of thumb, but this one sends you off to mend a jar that's fine.
2. **One loaf from one twin puts their luck out of step.** Split Agnes into an emptied Clover, bake 50 g of Agnes, and discard 50 g of Clover to even them up. They read alike, yet a Country loaf from 50 g at 5 h warm then scores 17 from Agnes and 14 from Clover. That follows README.md's rule, but nothing on the page says so.
3. **A split isn't the ticket's "exactly half" when a gram is odd.** A new kitchen's Agnes, at 250 g, becomes 124 g and 124 g, and 2 g are discarded. The dialog says so first, and the ledger has the line.
4. **Small feedings never clear an old flour.** Feed Boris white every 12 hours, keeping 100 g and adding 10 g each of flour and water. After eight weeks he still has 3 g of rye. An earlier ticket accepted this, and README.md gives it as a limit.

### What else was tried, with no bug found

- **The rules,** through a caller that isn't committed: a loaf from each jar of 2,500 random kitchens, aged up to four weeks, with her words sorted by fault and cause, and the kitchen saved and read back after each. Also every amount of water on 768 recipes, "For the peak" on 4,500 jars, and the chart's shares against the microscope's.
- **Doing things twice, and taking them back,** in Chromium: double clicks on Bake and on Discard, Undo after starting over, Undo from a later page of the ledger, and the bake dialog's sliders as the jar and the order change.
- **Saved work:** full storage, a save that's cut short, and kitchens of 30 loaves written by the rules of three earlier versions. With 400 loaves, a week's wait took 9 s and the bakery opened in 0.4 s.
- **Two tabs:** a change in one while the other has a dialog open, is frozen, or has been left and is reached again by Back.
- **Widths** from 280 to 1280 px. The bread book's score always shows.
