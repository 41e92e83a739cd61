# The Jar and the Loaf

Keep three sourdough starters whose microbes shift with your feeding habits, then slice a loaf to see what kind of culture you raised. It's a web page that draws on 2D canvases, written in Stet. Stet's pages are experimental, and this one has been tried only in Chromium.

    stet run --watch    # serves it, with Node 22.15 or later
    stet test           # runs the tests, of which the page's need Chromium
    stet prove          # proves the claims
    stet release        # writes the site to site/dist

## How to use it

- **In the kitchen,** choose a jar. Feed it, discard some, blend it into another, or move it between the icebox and the hearth. Then wait, and watch it climb past its rubber band. Give it a routine and wait a week, and the microscope and the chart show which of six strains your habits favor.
- **To compare two habits,** empty a jar, and choose "Split in two" in another's Blend dialog. Then change one thing about one of the twins.
- **In the bakery,** your starter raises a loaf by your recipe, and it's cut open and measured. Five villagers want five different loaves, and a score of 95 wins that order's rosette.
- **To follow the baker's advice,** undo the loaf and bake again with the amount or the flour that she names. The dialog opens with the recipe that you last baked in this tab, cut to what the jar has. After a reload, starting over or another tab's change, it goes by the bread book's last loaf.
- **The bread book** has each loaf's score beside its name, where it shows at any width.
- **The ledger** shows where every gram went. Filtered by a jar, it also has each pour or split into that jar, with the one that it came from under "Jar".

A jar in the icebox that has a routine is warned if, after 672 hours of that routine, the baker would call it barely alive. The warning looks four weeks ahead and no further, and it's never shown for a jar that's empty, fed only by hand or kept anywhere else.

On a touch screen, a swipe up or down that begins on a slider only scrolls. To move a handle, slide it sideways or tap its track. A double tap that closes a dialog does what one tap does, since for half a second a tap within 100 pixels of it is ignored.

Time passes only when you ask. The kitchen is saved in your browser, which can lose the last minute if it's killed. Undo takes back up to 50 steps, until you reload or use another tab. It takes a whole wait as one step, and likewise a run of changes to one jar's habit. A step that you took during a wait goes back with the rest of that wait. The species are real, but their numbers are invented, so don't bake by them.

## A split

"Split in two" is offered only for an empty jar, and pays no attention to "Amount". Each jar ends with half of each flour and half of the water, and with the same microbes, acid, sugar and gluten, and both are stirred down. The twin takes its parent's place, habit and time since the last feeding, and keeps its own name and chart. The ledger and the microscope show a pour from the parent. No time passes, and one Undo takes it all back.

While you treat them alike, twins read alike hour after hour, and bake the same loaf. That takes two rules that the ticket didn't give:
- **An odd gram is discarded.** The ledger counts whole grams, so 125 g has no exact half, and a jar that kept the odd gram would be no twin. So one gram of each odd ingredient, 4 g at most, goes on the compost heap, in a line just before the pour. The dialog says so first. A jar that hasn't 2 g of any one ingredient can't be split.
- **Twins' bubbles fall alike.** Chance can move a score by a few points, and it usually goes by the loaf's number. After a split, each twin's first loaf has the same luck as the other's, and so has its second, and so on.

The limit of that rule is a pour. Whole grams can't always match, so the same pour into each twin can part them, by a little in their readings and by several points in their scores. When the jar to pour into and the third jar are alike and not empty, the Blend dialog names them, and says that it's best to blend before you split. The pour is still allowed.

## A recipe

| What you choose | From | In steps of |
|-|-|-|
| Starter | 20 to 200 g, or what the jar has | 1 g |
| Whole wheat, and rye | 500 g of flour, of which the rest is white. A Dark rye takes at least 300 g of rye | 25 g |
| Water | 300 to 450 g | 25 g |
| Warm proof, at 25°C | 2 to 16 h | 1 h |
| Cold proof, at 8°C, which follows with no stirring | 0 to 48 h | 4 h |

Choosing another order sets the flour to that order's usual, and leaves the rest. A loaf's *hydration* is all its water as a share of all its flour, the starter's included, to the nearest percent, with a half going up. A wetter dough bakes lower, with wider holes, and a stiffer one taller and tighter. That goes by the water that you chose, and not by the starter's own. Bubbles fall by chance, so the widest hole may not grow at every step, and in a collapsed loaf it can even shrink a little.

The baker tries changing one thing: every warm proof, every cold proof, four weights of starter and every amount of water. Of the changes that help, she names the one that loses fewest points in all, with its score unless that's 0. A tie goes to the earlier in that list, then the smaller change, then the lower amount.

If none of those helps, she last tries the same recipe with the order's usual flour. If that helps, she names it in place of her tip about the starter. What she says first, about timing or a barely alive starter, stays.

A loaf that was saved before you could choose has its order's usual flour, 350 g of water and no cold proof. It keeps its slice, and its remedy, which names no amount. If that says that timing won't mend a fault, it means the warm proof.

## The rules, and what's proved

A *step* is a feeding, a discard, a pour, a split, a loaf, a move, a change of habit or an hour's wait, which includes any feeding that a routine has due. What's said here of steps is proved of `Kitchen.apply`, which takes them all. The proofs cover calls that return, so they don't rule out a panic, and none covers what the page draws.

**Flour and water are accounted for to the gram.** It's proved that:
- For each flour, and for water, all that was ever used equals what's in the jars, plus what was discarded, plus what was baked.
- A feeding, a discard, a pour or a loaf changes a jar's weight by just the grams asked for. A split leaves both jars with half of each ingredient, rounded down, and discards the odd grams. Nothing else changes a jar's weight. No jar holds over 350 g.
- Except in a split, whatever is taken from a jar has its fair share of the water to within half a gram, of the white flour to within a gram, and of the whole wheat and the rye to within a gram and a half.
- For each flour, and for water, a step changes every total and every jar by just what its new lines in the ledger add up to. Each of those lines has the hour, the jars, the loaf and the grams that the step called for.
- The line for a loaf's fresh dough has just the whole wheat, the rye and the water of its recipe, and the white that makes the flour up to 500 g.
- The ledger keeps its latest 100 lines, numbered in order. No step rewrites one, and only the oldest are dropped.
- A step is refused just when the jar has too little, a pour has no room, a split's other jar isn't empty, or a jar would be poured or split into itself. The reason that's given is a true one, and a refused step changes nothing.
- No step changes the clock, a habit or a jar's place unless it's asked to, and a split gives the twin its parent's habit and place.

One limit is that each scoop is rounded by itself, so small ones don't even out. Fifty pours of 1 g from a wet jar move only water, and 3 g of rye can outlast any number of small feedings, though no gram is lost.

These are only tested: that a routine feeds on time, that the dialog's sliders make the recipe, that the ledger's filter shows all of a jar's lines, and the wording of a refusal. The rounding of a hydration is proved, but that the page works it out from the whole dough is only tested.

**A strain appears only if it came from a parent jar or added flour.** It's proved that:
- After any step, each strain in a jar was there before, or lives in the flour that the jar was just fed, or was in the jar that was just poured or split into it. An empty jar has none.
- A jar's record of a strain has the hour when it arrived, the jar that it was poured from if there was one, and a flour that carries it.
- A loaf is made from the jar that was named, as it stood. No strain ferments its dough unless it was in that jar.
- A loaf is "led by" only strains that were in its starter, and so in its jar: the commonest yeast and the commonest bacterium, where it had any. No later step alters a loaf.

The three jars that you begin with were raised from empty by those same steps. Which flours carry which strains, and how many cells and how much acid, sugar and gluten come along in a scoop, are only tested.

**Twins stay alike while you treat them alike.** Two jars are *alike* if they differ only in their charts and their record of where each strain came from. Only part of this rule is proved:
- A split leaves the two jars alike, with no gas, neither of them empty, and with the parent's time since its last feeding. It changes no chart, and nothing about the third jar.
- Two jars that are alike stay alike when the same weight is taken from each, when the same flour and water are stirred into each, and when both ferment for an hour.
- The warning about a pour finds the other two jars just when they're alike and not empty, and has them in the shelf's order.

These are only tested: that each half has its share of the cells, acid, sugar and gluten, that twins stay alike through whole feedings, discards, moves, changes of habit and waits, that they bake the same loaf, that one Undo takes back a split, and that the Blend dialog shows the warning.

A pour into twins is outside the rule, as "A split" says above.

**The baker's advice names the largest measured fault.** A fault's size is the points that it costs, which the scorecard shows. It's proved that:
- Her headline is true of the loaf. For instance, she says "Too dense" only if it has less air than the order asks for. What each headline means is written out apart from the table that she takes it from.
- It's about the row of the card that loses most, and a tie goes to the higher row.
- She says "Not a fault in it" just when every measurement meets the order.
- A row loses points just when it misses its target, and the score is 100 less what the rows lose, down to 0.

These are only tested: that the dough proofs for the hours that you chose, how the loaf is measured, each order's targets, what each miss costs, the sentence that quotes the measurement, and that the page draws the card's rows in their order.

**The recipe that she names can be baked, is the best that she tries, and gets the score that she said.** A change *helps* if baking it instead, as after Undo, makes the fault that she named cost fewer points, and the card's rows lose fewer in all. That total counts past 100, though the score stops at 0. She tries changes on a copy of the jar as it was before the bake. Of the remedy that a new loaf is given, it's proved that:
- The change that she names is one of those that she tries, and it helps. It alters one amount or goes back to the usual flour, and nothing else, and the jar had enough for it.
- Baking it from that jar, with the same luck in its bubbles, gets just the score that she said, which is no lower than yours, and loses fewer points in all.
- So however often you undo a loaf and do as she said, you never come back to a recipe.
- If any change that she tries helps, she names one. It's the usual flour only if no amount helps. If it's an amount, no other amount that helps loses fewer points in all, or as few and wins the tie.
- She says that timing won't mend a fault only if no warm proof and no cold proof, changed alone, removes it.

These are only tested: that her words give the amount or the flour that she tried, and that Undo gives back that jar and that luck, on which her score and never going in circles both rest. The test slices every recipe that she tries, and then bakes what her words say.

Her four weights are half (rounded down, and at least 20 g), the most that you could have used, and halfway to each. She never rules out timing while she names a proof, nor for too little air, a hole or a seam. When nothing helps, not even the usual flour, she says how to raise a better starter. Those tips, and the causes that she gives, are rules of thumb and aren't proved. It's tested that what she says of a strain agrees with the loaf's leaders, and that she says "It rose" only of a dough that stood 50% or more above its start when it was baked, to the nearest percent. A saved loaf keeps its remedy, so one from before she made these promises may be wrong.

She slices only the trials that could still win. For a dense loaf from a weak starter, she has to slice nearly all three dozen, which took about half a second in Chromium on the machine where it was written.

**Your kitchen isn't replaced by accident.** It's proved that the page starts over only after you've agreed, and the compiler checks that only three functions save anything: those for a step, for Undo and for starting over. Both rest on Stet's experimental model of a page. What those three save is only tested, and so is leaving alone a kitchen that can't be read.

## What's checked at run time

A saved kitchen is checked as it's read. It isn't loaded if it can't be parsed, its grams don't balance, a jar is overfull, an empty jar has a strain, a strain traces to a flour that doesn't carry it, a loaf's recipe has an amount that can't be chosen, or the ledger has over 100 lines or a gap in their numbers. The page then says so, and takes no step until you've agreed to start over, which keeps the old text under the key `kitchen.unread`. What its lines and its loaves say is taken on trust.

## What's only tested

- Fermentation: each strain has a habit under which it wins, a fed jar rises and falls, and cold keeps a neglected jar alive.
- The icebox's warning: its forecast is just what 672 real hours bring, and it agrees with the baker's words. It's worked out on a copy of the jar, so it changes nothing in the kitchen.
- The slice: bubbles stay inside the crust, and none runs into the largest ones. Height, air, the widest hole and the gummy seam are measured from the shapes that are drawn, though the picture rounds off their corners. When a hole is the largest fault, the chalk rings the one that the card measures.
- Water's effect on the height and the holes, that every slice fits the bench, and that a usual recipe measures as it did before there was a choice.
- Each order can be won by following its hint.
- All that the page shows and does, including its pictures, saving, Undo, the recipe that's offered and two tabs at once.
- That a swipe, or a second tap on a dialog's button, changes nothing. That's in Chromium's emulation of a touch screen, and hasn't been tried on a real phone.

## Choices that the brief left open

- The rubber band marks where the paste would stand with no gas in it, so it moves when paste goes in or out.
- The kitchen's clock doesn't run while a loaf proofs, warm or cold, and the bakery's flour brings no microbes, so a loaf is all its starter's work.
- Nothing evaporates, and gas weighs nothing.

## The code

In site/src, rules/ has the model and its claims, with no vars or views. Start at kitchen.stet, whose claims about the ledger are spelled out in audit.stet, and those about a split in twins.stet. paint/ draws on the canvases, views/ has the markup, game.stet holds the page's state, and taps.stet drops the second half of a double tap. A sentence with an amount in it goes through views/prose.stet, which keeps a number on the same line as its unit. Slicing would be faster as Wasm, but Stet can't then prove that the page asks before it starts over.

The page uses Stet's look, tabs, dialogs, toasts, icons, undo and data tables. The scorecard is a description list and not a data table, since it describes one loaf and its order settles ties. Tooltips were left out because a finger can't hover, so hints are written on the page. Shortcuts were left out because there are few commands, and each has a button.
