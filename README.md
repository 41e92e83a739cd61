# The Jar and the Loaf

Keep three sourdough starters whose microbes shift with your feeding habits, then slice a loaf to see what kind of culture you raised. It's a web page that draws on 2D canvases, written in Stet. Stet's pages are experimental, and this one has been tried only in Chromium.

    stet run --watch    # serves it, with Node 22.15 or later
    stet test           # runs the tests, of which the page's need Chromium
    stet prove          # proves the claims
    stet release        # writes the site to site/dist

## How to use it

- **In the kitchen,** choose a jar. Feed it, discard some, blend it into another, or move it between the icebox and the hearth. Then wait, and watch it climb past its rubber band. Give it a routine and wait a week, and the microscope and the chart show which of six strains your habits favor.
- **In the bakery,** your starter raises a loaf, which is cut open and measured. Five villagers want five different loaves, and a score of 95 wins that order's rosette.
- **The ledger** shows where every gram went.

Time passes only when you ask. The kitchen is saved in your browser, and Undo takes back up to 50 steps, until you reload or use another tab. The species are real, but their numbers are invented, so don't bake by them.

## The rules, and what's proved

**Flour and water are accounted for to the gram.** It's proved that:
- For each flour, and for water, all that was ever used equals what's in the jars, plus what was discarded, plus what was baked. A saved kitchen that doesn't balance isn't loaded.
- A feeding, a discard, a pour or a loaf changes a jar's weight by just the grams asked for, and nothing else changes it. No jar holds over 350 g.
- A scoop's water is within half a gram of its fair share.
- A discard, a pour or a loaf is refused only if the jar has too little, or a pour has no room or goes into the same jar. A refused step changes nothing.

The ledger's separate lines are only tested.

**A strain appears only if it came from a parent jar or added flour.** It's proved that after any step, each strain in a jar was there before, or lives in the flour that the jar was just fed, or was in the jar that was just poured into it. The three jars that you begin with were raised from empty by those same steps. Which flours carry which strains, and the day and the parent that the microscope gives, are only tested.

**The baker's advice names the largest measured fault.** A fault's size is the points that it costs, which the scorecard shows, and a tie goes to the one that's higher on the card. It's proved that her headline names a fault that the loaf has, that no other is larger, and that she names none only if every measurement meets the order. Taking the measurements and what each miss costs are only tested.

**A change of recipe that she suggests can be made, and lessens the fault that she named.** A recipe *helps* if it differs from yours in just the proof or just the starter, the jar had enough for it, and baking it instead, as after Undo, makes that fault cost fewer points, with a score no lower. She tries recipes on a copy of the jar, and of the remedy that she chooses, it's proved that:
- She says to proof longer, bake sooner, use more starter or use less only if some recipe in that direction helps. She doesn't say how far to go, and not every step that way need help.
- She says that timing won't mend a fault only if no proof time removes it.
- If any proof time helps, she says which way to move it, and that's toward a rosette if one that helps wins it.
- If no proof time helps, but half the starter does (rounded down, and at least 20 g), she says to use less.

Putting that remedy into words, and that her copy is the jar that Undo gives back, are only tested.

She tries only four weights: half, the most that you could have used, and halfway to each. When nothing helps, she says how to raise a better starter. Those tips, and the causes that she gives, are rules of thumb. Loaves that were saved before she made these promises keep their old remedies, which may be wrong.

## What's only tested

- Fermentation: each strain has a habit under which it wins, a fed jar rises and falls, and cold keeps a neglected jar alive.
- The slice: bubbles stay inside the crust, and none runs into the largest ones. Height, air, the widest hole and the gummy seam are measured from the shapes that are drawn, though the picture rounds off their corners.
- Each order can be won by following its hint.
- All that the page shows and does, including its pictures, saving, Undo and two tabs at once.

## Choices that the brief left open

- The rubber band marks where the paste would stand with no gas in it, so it moves when paste goes in or out.
- The kitchen's clock doesn't run while a loaf proofs, and the bakery's flour brings no microbes, so a loaf is all its starter's work.
- Nothing evaporates, and gas weighs nothing.

## The code

In site/src, rules/ has the model and its claims, with no vars or views. Start at kitchen.stet. paint/ draws on the canvases, views/ has the markup, and game.stet holds the page's state.

The page uses Stet's look, tabs, dialogs, toasts, icons, undo and data tables. The scorecard is a description list and not a data table, since it describes one loaf and its order settles ties. Tooltips were left out because a finger can't hover, so hints are written on the page. Shortcuts were left out because there are few commands, and each has a button.
