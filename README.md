# The Jar and the Loaf

This web page lets a home baker keep three imaginary sourdough starters, called Agnes, Boris and Clover. Your habits decide which of six strains of microbe thrive in each jar. You then bake a loaf to see what you raised, and the village baker slices it, measures it and tells you what to change.

It's written in Stet, and needs Node 22.15 or later. Run this, and open the address that it prints:

    stet run --watch

`stet test` runs the tests, for which you need Chromium. `stet prove` proves the claims, and `stet release` writes the site to site/dist.

## A first loaf

Begin in a new kitchen. If you've been here before, click "Start over" and then "Clear the kitchen".

1. Click "Bake", and then "Bake and slice". That bakes a Country loaf from 100 g of Agnes, with a warm proof of 6 hours.
2. The loaf scores 76, and the baker calls it "Too bland". Her advice ends with "Try a warm proof of 9 h, for a score of 100."
3. Click "Undo", and then "Bake it" in the Country loaf's order. Move "Warm proof" to 9 h, and click "Bake and slice".
4. This loaf scores 100, and wins a rosette.

Five villagers want five different loaves, and the others take different cultures. So give a jar a routine, move it somewhere warmer or colder, wait a week, and look at its microscope and its chart. To compare two habits, empty a jar, choose "Split in two" in another's Blend dialog, and change one thing about one twin.

## The rules: what's proved, and what's only tested

What's proved holds for every input, in any call that returns. The proofs don't rule out a panic, and none covers what the page draws. All that the page shows and does is only tested, apart from asking before it starts over.

A *step* is a feeding, a discard, a pour, a split, a loaf, a move, a change of habit or an hour's wait, which includes any feeding that a routine has due. What's proved of steps is proved of `Kitchen.apply`, which takes them all. The three jars that you begin with were raised from empty by those same steps.

### Flour and water are accounted for to the gram

It's proved that:
- For each flour, and for water, all that was ever used equals what's in the jars, plus what was discarded, plus what was baked.
- A feeding, a discard, a pour or a loaf changes a jar's weight by just the grams asked for. Nothing else but a split changes it, so nothing evaporates and gas weighs nothing. No jar holds over 350 g.
- Except in a split, whatever is taken from a jar has its fair share of the water to within half a gram, of the white flour to within a gram, and of the whole wheat and the rye to within a gram and a half.
- For each ingredient, a step changes every total and every jar by just what its new lines in the ledger add up to. Each line has the hour, the jars, the loaf and the grams that the step called for. A loaf's fresh dough has just the flour and water of its recipe.
- The ledger keeps its latest 100 lines, numbered in order, and no step rewrites one.
- A step is refused just when the jar has too little, a pour has no room, a split's other jar isn't empty, or a jar would be poured or split into itself. The reason that's given is true, and a refused step changes nothing.
- Only a wait moves the clock, so it stands still while a loaf proofs. A jar keeps its habit and its place until you change them, or split another jar into it.

It's only tested that a routine feeds on time, and that a refusal has the right words. So is the ledger's filter, which shows all of a jar's lines. Those include each pour or split into it, with the jar that it came from under "Jar".

### A strain comes only from a parent jar or added flour

It's proved that:
- After any step, each strain in a jar was there before, or lives in the flour that the jar was just fed, or was in the jar that was just poured or split into it. An empty jar has none.
- A jar's record of a strain has the hour when it arrived, the jar that it came from if there was one, and a flour that carries it.
- A loaf is made from the jar that was named, as it stood, and no later step alters it. The bakery's flour brings no microbes, so only that jar's strains ferment the dough.
- A loaf is "led by" its starter's commonest yeast and commonest bacterium, where it had any.

These are only tested:
- Each flour carries the right strains, and a scoop or a half takes its share of the cells, acid, sugar and gluten.
- Each strain has a habit under which it wins, and cold keeps a neglected jar alive.
- A fed jar rises and falls. Its rubber band marks where the paste would stand with no gas in it, so the band moves when paste goes in or out.
- A jar in the icebox is warned just when 672 hours of its routine would leave it what the baker calls barely alive. The forecast looks no further, and changes nothing in the kitchen. There's no warning for a jar that's empty, fed only by hand or kept anywhere else.

### Twins stay alike while you treat them alike

Two jars are *alike* if they differ only in their charts and their record of where each strain came from. That includes their *luck*, which decides where a loaf's bubbles fall and can move its score by a few points. Luck goes by the loaf's number until a jar is split. After that, the twins' first loaves have the same luck, and so have their second, and so on.

It's proved that:
- A split leaves each jar with half of each flour and of the water, rounded down. An odd gram would tell them apart, so it's discarded, which costs 4 g at most. A jar that hasn't 2 g of any one ingredient can't be split.
- The two jars are then alike, stirred down and not empty, with the parent's place, habit and time since its last feeding. Each keeps its own chart, and the third jar is untouched.
- Jars that are alike stay so when the same weight is taken from each, when the same flour and water are stirred into each, and when both ferment for an hour.
- When you pour from one jar, the other two count as twins just when they're alike and not empty. They're listed in the shelf's order.

These are only tested:
- Twins stay alike through whole feedings, discards, moves, changes of habit and waits, and they bake the same loaf.
- The Blend dialog offers a split only for an empty jar, pays no attention to "Amount" for it, and first says what will be discarded. The ledger has that line, and then a pour from the parent, which the microscope shows too.
- If the other two jars are twins, the dialog names them and says that it's best to blend before you split. The pour is still allowed.

### A loaf follows its recipe

| What you choose | From | In steps of |
|-|-|-|
| Starter | 20 to 200 g, or what the jar has | 1 g |
| Whole wheat, and rye | 500 g of flour, of which the rest is white. A Dark rye takes at least 300 g of rye | 25 g |
| Water | 300 to 450 g | 25 g |
| Warm proof, at 25°C | 2 to 16 h | 1 h |
| Cold proof, at 8°C, which follows with no stirring | 0 to 48 h | 4 h |

An order's *usual flour* is the least rye that it allows, and the rest white. A loaf's *hydration* is all its water as a share of all its flour, the starter's included. It's proved that this is rounded to the nearest percent, with a half going up.

These are only tested:
- The sliders make the recipe, the dough proofs for the hours that you chose, and the hydration counts the whole dough. Choosing another order sets its usual flour, and leaves the rest.
- The dialog opens with the recipe that you last baked in this tab, cut to what the jar has. After a reload, starting over or another tab's change, it goes by the bread book's last loaf.
- A wetter dough bakes lower, with wider holes, and a stiffer one taller and tighter. That goes by the water that you chose, and not by the starter's own.
- Bubbles stay inside the crust, none runs into the largest ones, and every slice fits the bench. Height, air, the widest hole and the gummy seam are measured from the shapes that are drawn, though the picture rounds their corners. When a hole is the largest fault, the chalk rings the one that the card measures.
- A score of 95 wins an order's rosette, and each order can be won by following its hint. The bread book shows each loaf's score beside its name, at any width.

### The baker names the largest measured fault

A fault's size is the points that it costs on the scorecard. It's proved that:
- Her headline is true of the loaf. For instance, she says "Too dense" only if it has less air than the order asks for.
- It's about the row that loses most, and a tie goes to the higher row. She says "Not a fault in it" just when every measurement meets the order.
- A row loses points just when it misses its target, and the score is 100 less what the rows lose, down to 0.

How a loaf is measured, each order's targets, what each miss costs, the sentence that quotes the measurement and the order of the card's rows are only tested.

### The change that she names is the best that she tries

She tries changing one thing, on a copy of the jar as it was before the bake. She tries every warm proof, every cold proof, four weights of starter, every amount of water, and the usual flour. Her weights are half (rounded down, and at least 20 g), the most that you could have used, and halfway to each. A change *helps* if it makes the fault that she named cost fewer points, and the card lose fewer in all, counting past 100.

For a new loaf, it's proved that:
- If any of those changes helps, she names one that does, and otherwise she names none. The jar had enough for it, and it alters nothing else.
- Of the amounts that help, she names the one that loses fewest points in all. A tie goes to the earlier in her list, then the smaller change, then the lower amount. She names the usual flour only if no amount helps.
- Baking it from that jar, with the same luck, gets just the score that she said, which is no lower than yours. So however often you undo a loaf and do as she said, you never come back to a recipe.
- She says that timing won't mend a fault only if no warm proof and no cold proof, changed alone, removes it.

She never rules out timing while she names a proof, nor for too little air, a hole or a seam. What she says about timing or a barely alive starter comes first. When nothing helps, she says how to raise a better starter.

These are only tested:
- Her words give the amount or the flour that she tried, and its score unless that's 0.
- Undo gives back that jar and that luck, on which her score and never going in circles both rest.
- What she says of a strain agrees with the loaf's leaders. She says "It rose" only of a dough that stood 50% or more above its start when it was baked, to the nearest percent.

### Your kitchen isn't lost by accident

It's proved that the page starts over only after you've agreed. The compiler checks that only a step, Undo and starting over save anything. Both rest on Stet's experimental model of a page.

The kitchen is saved in your browser, and is checked each time that it's read. It isn't loaded if it can't be parsed, its grams don't balance, a jar is overfull, an empty jar has a strain, a strain traces to a flour that doesn't carry it, a recipe has an amount that can't be chosen, or the ledger has over 100 lines or a gap in their numbers.

These are only tested:
- The right kitchen is saved, and two tabs share it.
- If it can't be read, the page says so, and takes no step until you've agreed to start over. That keeps the old text under the key `kitchen.unread`.
- A loaf from an earlier version of the page keeps its slice and its remedy. If it was baked before you could choose, it has the usual flour, 350 g of water and no cold proof, and its remedy names no amount. Such a recipe still measures as it did.
- Undo takes back up to 50 steps, until you reload or use another tab. It takes a split or a whole wait as one step, and likewise a run of changes to one jar's habit. A step that you took during a wait goes back with the rest of that wait.
- On a touch screen, a swipe up or down from a slider only scrolls. To move a handle, slide it sideways or tap its track.
- A double tap that closes a dialog does what one tap does, since for half a second a tap within 100 pixels of it is ignored.

## Known limits

- The species are real, but their numbers are invented, so don't bake by them. The baker's causes and her tips about a starter are rules of thumb, and aren't proved.
- A second wait drops the rest of the first.
- A click that changes nothing can use up an Undo.
- A starter that's six hours old can win a Country rosette.
- A loaf from only one twin puts their luck out of step, and ends the Blend dialog's warning.
- Whole grams can't always match, so the same pour into each twin can part them, by a little in their readings and by several points in their scores.
- Each scoop is rounded by itself, so small ones don't even out. Fifty pours of 1 g from a wet jar move only water, and 3 g of rye can outlast any number of small feedings, though no gram is lost.
- Bubbles fall by chance, so the widest hole may not grow at every step of water, and in a collapsed loaf it can even shrink a little.
- What a saved kitchen's lines and loaves say is taken on trust, so the remedy of a loaf from an earlier version may be wrong. If one from before the cold proof rules out timing, it means the warm proof.
- The baker slices only the trials that could still win, but for a dense loaf from a weak starter that's nearly all three dozen. It took about half a second when it was measured.
- A browser that's killed can lose the last minute of saves.
- Stet's pages are experimental. This one has been tried only in Chromium, and touch only in its emulation of a phone.

## The code

The program is in site/src, and each file's tests are beside it.
- rules/ has the model and its claims, with no vars or views. Start at kitchen.stet, whose claims use the words in audit.stet. The proofs about twins are in twins.stet.
- To follow the baker, read loaf.stet, verdict.stet, change.stet, remedy.stet and advice.stet. The proofs about taking her advice are in following.stet. Only loaves from earlier versions need old_loaf.stet.
- paint/ draws on the canvases, and views/ has the markup. A sentence with an amount in it goes through views/prose.stet, which keeps a number on the same line as its unit.
- game.stet holds the page's state, and taps.stet drops the second half of a double tap.
- The page's tests share helpers.tests, and the rules' tests share rules/fixtures.tests.

Slicing would be faster as Wasm, but Stet can't then prove that the page asks before it starts over.

The page uses Stet's look, tabs, dialogs, toasts, icons, undo and data tables. The scorecard is a description list and not a data table, since it describes one loaf and its order settles ties. Tooltips were left out because a finger can't hover, so hints are written on the page. Shortcuts were left out because there are few commands, and each has a button.
