# When the Ground Goes Soft

This is a classroom tank of wet sand on a shaking table, drawn in the browser by WebGPU. It's for teaching why some ground gives way in an earthquake. Shaking settles loose grains closer, and the water between them glows blue as it takes their weight. Where it takes all of it, the sand swirls like a liquid: buildings sink and lean, pipes float up, and sand volcanoes break through the clay. Pupils add gravel drains or tamp the soil, and repeat the same quake to see what helps.

## Running it

You need Stet, and a browser that has WebGPU.

```
stet run      # serves the page at http://127.0.0.1:8080
stet test     # runs the tests, many of them in Chromium, in about 20 minutes
stet prove    # proves the claims
```

The page opens with a teacher's lesson playing. Press the tank, a tool or "Let me try" to take over. Point at any soil to see its grains magnified, with its water pressure and the weight above it. From the keyboard, Tab to the tank, move your hand with the arrow keys, and press or hold Space.

## Words used here

- **The board** is the line of text above the tank. It says what's happening, or explains the tool in hand.
- A **prepared tank** is Town, Riverbed, Island, Dry town or Empty tank. A **model** is a house, a tower, a tree or a pipe.
- A **trial** is one quake, and its **row** is its line in the **notebook**, which lists the damage below the tools. A row is **open** while it says "still measuring", and then it's **closed**.
- A tank's **name**, such as "Town, 2 drains", tells what's been done to it.
- To **build** is to change the tank with any tool but Thump. A **press** lasts until it's let go, so a whole drag is one.
- A tank is **altered** once a soil, Water, Dig or a model has changed it. Drains and tamping build, but don't alter.
- A tank is **held** while time stands still for it, so that a wait can't change the next trial.
- **Rebuild** undoes the shaking, and **Bring back** gives the tank that a row began with. They and a prepared tank's button **replace** the tank.

## An example: do drains save the tower?

1. Press **Town** for a fresh tank, and choose **Strong**.
2. Press **Shake**. The tower sinks and leans. Wait 30 seconds, until its row in the notebook no longer says "still measuring".
3. Press **Rebuild**. The town is whole again, and dashed outlines show where the quake had left it.
4. Pick **Gravel drain**, and press the ground just beside each wall of the tower.
5. Press **Shake**, and wait 30 seconds again.
6. Press **Compare** on the notebook's top row.

The comparison says "What differs: number of drains", and shows this. These drains stood 54.5 and 68.5 cm from the tank's left wall, so the figures will differ a little if yours stand elsewhere.

| Damage | Trial 1 | Trial 2 | Difference |
|-|-|-|-|
| House at 20 | 4.1 cm, 9° | 4.0 cm, 8° | 0.1 cm less, 1° less |
| Pipe at 40 | 11.9 cm | 1.6 cm | 10.3 cm less |
| Tower at 61 | 6.0 cm, 14° | 1.1 cm, 0° | 4.9 cm less, 14° less |
| Pipe at 82 | 12.0 cm | 2.8 cm | 9.2 cm less |
| House at 101 | 4.1 cm, 4° | 4.0 cm, 4° | 0.1 cm less, same |
| Liquid sand | 49% | 33% | 16 points less |
| Volcanoes | 4 | 2 | 2 less |

## Limits

- It's a toy, whose rates are chosen to be good to watch. Its pascals and centimeters are no guide to real ground.
- A reload starts afresh, with a new town and an empty notebook.
- A row's tank is lost when that row drops out of the notebook.
- The lesson's rows can push a pupil's tank out of a full notebook, without asking.
- A wait can still matter in a tank that isn't held, since water goes on seeping.
- A row that's closed early looks like a whole one, except in Compare.
- Sorting by Liquid sand leaves "<1%" among the "0%" rows.
- Compare goes by names alone, so two tanks whose drains are in different places count as alike, as do any two ways of altering one.
- A slip that's been thumped and rebuilt can't be undone, and there's no redo.
- The second half of a double click or tap lands on whatever is then under it. After Bring back or "Throw it away" that can be the tank, where it works the tool.
- A buried model weighs on the soil above it.
- A column of soil has at most 47 layers. After that it only takes more of its top soil, and says nothing.
- The picture blends neighboring cells, and the magnifier's grains ease from one look to the next. Either can show liquid a little beyond where it is, or a moment late.

## Its rules: what's proved, and what's only tested

A proved rule holds for any tank, and for every call that returns. Most are about one command or one step of time. That a click, a key or a drag gives just the right command is only tested. The proofs that do speak of the page rest on Stet's model of a page, which is experimental.

That nothing panics is only tested too. Wherever it isn't proved, the page checks as it runs that an index is in range, that no whole number overflows, and that no amount of soil or water is negative.

### Sand and water

These are proved.

- **Sand and water are each conserved through every shake,** exactly, and so are clay and gravel. Their totals only change when someone uses a building tool, undoes a press or replaces the tank. During a quake, only replacing it can change them.
- From a thump or a quake until it's next built on, the tank has just as much as the one that Rebuild would give.
- The page and the lesson can't get around these rules, because the compiler refuses any code there that gives a command, or moves time on, except through the proved functions.
- "All the sand" and "All the water" are worked out from those totals, rounded down.

### Liquid ground

These are proved.

- **A cell is liquid just while it's sand whose water pressure matches or exceeds the weight above it.** That's the soil and the water over it, its own upper half, and the models' load on its column. No cell is left liquid by an old reading.
- **Dry ground is never liquid.** Nor is a cell that has any air left in its pores.
- Grains weigh 2.65 times as much as water, rounded down, and the pressure is 500 times the water that the pores have no room for.
- The flow along a layer takes sand only from cells that it's told are liquid.
- The magnifier's readout gives its cell's pressure and weight above in whole pascals, and says "liquid" just when that cell is. It never says so while the pressure reads less than the weight. The list of cells that's made for the shaders marks the same cells as liquid.
- A row's Liquid sand is the highest share of the sand's grains that it has sampled in liquid cells, rounded down. It also notes whether there were any at all.

These are only tested.

- Each prepared tank has the layers that it should. Water seeps, loose sand turns liquid, firm soil slides off a steep slope, and drains and tamping help.
- The page and the picture show what those figures and that list say, and a row says "<1%" if only a little was ever liquid. The single grains and the spray are drawn from the cells, and aren't counted themselves.

### Models and volcanoes

These are proved.

- A column's load is the sum of what the models put on it. A model presses with its whole load, give or take a rounding, from 3 cm inside its sides, with at least half as far as its sides, and not at all from 5 cm beyond them.
- A model only sinks or floats through the soil where there's liquid within 3 cm to either side. That has to be from 1 to 7 cm below a foot, or from 3 cm above a pipe's middle to 6 cm below it. Otherwise it rides up and down with the soil under it, and is never left anchored above the ground.
- A volcano only begins in liquid sand that has clay right over it, and its root never moves.
- No volcano is left under clay that a tool adds to its column, above its root. No tool but Clay seals one, and none makes one.

These are only tested.

- Buildings sink and lean, pipes float, and a model whose soil has gone drops to the surface. Each presses where it's drawn, and takes up none of the ground's room.
- A volcano has to crack its way up before it gushes. It dies down, and can gush again in a later quake.
- Clay seals a volcano, spent or gushing, even where it's only swapped for clay. It leaves the others alone, and clay that slides there from a heap seals none.

### Tools

These are proved.

- While the table shakes, every tool but Thump is refused, and one that's down as the quake starts lets go. It does nothing until it's pressed again.
- A refused press changes nothing in the tank, the notebook or Rebuild. Any other press of a building tool sets it to work.
- A tool counts as building just when it changes a cell or the number of models, or seals a volcano. So Dig in the air isn't building.

These are only tested.

- A drain is refused where there's no soil above or below the pointer, or where one already stands, which is wherever at least half of the soil from the floor up is gravel. A model is refused where another is in the way. Neither is previewed where it has no room.
- Each tool does its own job, from the pointer or the keyboard, and even the shortest tap does one step of it. Tamping mops up the water that it presses out, and poured soil spills any water that it lifts too high.
- A refused press still moves the magnifier. When a quake has stopped a tool, the board says to wait.

### The notebook

These are proved.

- Each quake gets one row, which is named for the tank as it stood just before. The name records which prepared tank it was, how many drains were sunk, and whether it was tamped, altered or already shaken. A tank whose name tells of no building has just as much of everything as the prepared one.
- A thump during a quake marks that row as thumped, and replacing the tank during one marks it as cut short. No later row inherits either mark.
- Once the table has stopped, an open row is closed as it stands by the next quake, by Undo, by replacing the tank, or by any press that isn't refused. Time doesn't close it in its first 30 seconds while the table shakes or any sand is liquid.
- A closed row never changes. The notebook keeps the last 20, numbered in order, so a 21st quake drops the oldest. Nothing else on the page takes a row away.
- A row's Sinking, Tilt and Pipe rise are the greatest of its models' figures, or 0 if it has none.

These are only tested.

- A quake lasts ten seconds. Its row closes by itself once the table is still and no sand is liquid, or 30 seconds after the quake began.
- Each model's worst sinking, tilt or rise is measured, and so are the volcanoes and the row's line on the chart. A name ends with "already shaken", "thumped" and "cut short", in that order, where they apply.

### Rebuild, Bring back and the hold

These are proved.

- Rebuild gives back the very tank that stood just before the first thump or quake since it was last built on, with its models and its name, and with all shaking stopped. So someone who builds on a wreck and shakes it gets that wreck back. A prepared tank's button always gives a fresh one.
- Bring back gives the very tank that its row's quake began with, even if that row is open, or a thump was still spreading. It chooses that quake's strength, lets go of the tool, and leaves nothing to rebuild.
- Both hold their tank until it's thumped, shaken, altered or replaced. Only a drain, the tamper or Undo changes anything in it until then, and time changes nothing unless the tamper is down.
- A quake starts from nothing but its tank and its strength, and each step of its row follows from the last, unless there's a thump.
- On the page, only those buttons, Undo and the lesson put another tank on the table. The pointer, the keys on the tank and the tool buttons never do.

These are only tested.

- A held tank that's shaken with the same quake repeats its row exactly, however long the wait. With drains or tamping, a slow pupil gets the same row as a prompt one.
- A held tank's picture stands still, except for the tamper, and shows drains and tamping at once. The board says that it's held while Thump is in hand, and otherwise explains the tool.
- Rebuild lets go of the tool too. After either button, dashed outlines show where the models had ended up.
- Once Bring back has done its work, it scrolls just far enough to show the whole tank.

### Undo

These are proved.

- Undo gives back the very tank that the latest building press found, with its models, its name, its hold and what Rebuild would have given. So it also undoes any thumps and quakes since, though their rows stay.
- A press counts once, and only if it builds. The last ten are kept, however long ago they were, until the tank is replaced.
- Undo works just when there's a press to take back and the table is still, so that it can't change the totals in a shake. It lets go of the tool, stops the lesson, and never asks first.
- If a press is undone at once, the same buttons ask first as before it.

These are only tested.

- The same buttons ask after a later Undo too, except that Bring back asks anew if the tank's row has dropped out.
- Undo's button is disabled when it can't work.

### Before work is thrown away

These are proved.

- No button but Undo throws away an altered tank without asking, and that includes "Watch the lesson". The one exception is that Bring back doesn't ask if a row in the notebook began with the tank as it was last built or brought back, before any thump or quake. It never asks if any row has exactly that name and that tank. The most that the two can differ in is a thump that was still spreading.
- Rebuild asks before it undoes anything that's been built since the last thump or quake, where that would change the totals or the name, apart from "already shaken".
- Only "Throw it away" goes ahead, and it does the button's work at that moment. "Keep my tank" changes nothing, and neither time nor the teacher raises or answers the question.

These are only tested.

- Rebuild also asks about other building, such as one more house in an altered tank, and the board doesn't suggest it then. No button asks at any other time, so a prepared tank replaces drains and tamping at once.
- A tank still counts as its row's if Rebuild has only stopped a spreading thump.
- The question says what would be lost, and shuts out the rest of the page, while time and any quake go on. "Keep my tank" has the focus, and Escape gives the same answer. On a phone, a double tap on Rebuild or Bring back can't land on "Throw it away".

### Compare

These are proved.

- Comparing changes nothing in the tank, the notebook, Rebuild or the lesson. It has something to show just while its rows are in the notebook.
- A trial starts beside its latest earlier control, or else the row before, and the oldest starts alone.
- Every house, tower and pipe of either trial is in a pair, from left to right, and no tree is. Models pair up by name, and any that share one pair in the order they were put in.

These are only tested.

- A control is a row with the same quake whose whole name is the trial's prepared tank, plus ", altered" if the trial has that. Any other row can be picked in its place.
- Each model is listed once, by its kind and its nearest centimeter across, with a dash if it has no partner. Each line says how much less or more this trial had, or "same", going by the figures as shown. Liquid sand's difference is in points, and "<1%" gets none. A building that sank and tilted alike says "same" once.
- It says which of these differ: quake, prepared tank, altered, number of drains, tamped, already shaken, thumped and cut short. If more than one does, it warns "Not a fair test: change one thing at a time."
- Each trial gives the whole seconds that it was measured for, or says "still measuring", and their lines share a chart.
- Time and any lesson go on behind it. Close or Escape shuts it, and a click outside doesn't.

### The lesson

It's proved that no lesson starts on an altered tank, and that one that was asked for never goes back to an earlier part, and stops once it's over.

These are only tested.

- The opening lesson repeats until someone takes over, and doesn't start for someone who prefers reduced motion. "Watch the lesson" plays it once. When it stops, the teacher's tool is put down for Thump.
- A lesson makes six rows, which show what the teacher says, and no tank is altered while it plays. Its presses can be undone like anyone's.

### On any screen

These are only tested, in Chromium, on 114 screens from 320 to 1920 pixels wide, by finger and by mouse.

- The page and its dialogs never scroll sideways, and every button is whole. Undo is in sight with the tank on a laptop and on an upright phone.
- Each of the notebook's figures says what it is. Up to 768 pixels wide a row is a card with labels, and the notebook always has room for one. On a wider screen it's under headings. A test can't see a card's labels, so it checks their words and their room.
- The tank's whole picture fits on the screen, with room for a finger above or below it. A drag that begins on the tank works the tool, and one that begins anywhere else scrolls, which is tried on five sideways phones.

## The code

It's all in site/src. The tank is 120 columns of cells, which hold whole numbers. A cell is as tall as what's in it, so layers bend as sand moves.

| Where | What's there |
|-|-|
| rules/ | The cell, the tank, and the survey that says what's liquid. Start here. |
| ground/ | Seeping, settling, flowing, sliding and sloshing, and what the tools do to the soil |
| world.stet | One step of the ground, its models and its volcanoes |
| tank_state.stet | That world with its name, its hold and what Rebuild would put back |
| experiment.stet | The commands, which both a person and the lesson give |
| experiment/ | The code, rules and tests of each subject: the hand, the quake, the notebook, Rebuild, the hold, Undo and the question |
| trial.stet, comparison.stet | One row, and one beside another. figure.stet rounds for both. |
| draw/ | The shaders, beginning with painter.stet |
| app.stet, page/ | The page. screen.stet runs and draws the experiment, which only session.stet can change. A function that's added there needs the same claims as the rest. |
| page_tests/ | The tests that open the page, by subject. app.tests has the example above. |

The page uses Stet's look, its icons, widgets/dialog and extra/data_table. It leaves four parts that might have fitted. The other trial is picked with the browser's own select and not widgets/combobox, because there are at most 19 to choose from. The prepared tanks aren't tabs, because choosing one discards the tank, which an arrow key shouldn't do. There are no tooltips, because each tool is labeled and the board explains the one in hand. It doesn't use widgets/shortcuts, because each command is a button in plain view, and the tank's own keys have to be kept down, which that doesn't report.
