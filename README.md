# When the Ground Goes Soft

A classroom tank of wet sand on a shaking table, drawn in the browser by WebGPU. Shaking settles loose grains closer, and the water between them glows blue as it takes their weight. Where it takes all of it, the sand swirls like a liquid: buildings sink and lean, pipes float up, and sand volcanoes break through the clay.

Left alone, the page plays the teacher's lesson, over and over. Press the tank or any of its buttons to take over. "Watch the lesson" plays it once, and then stops as if "Let me try" had been pressed.

- **Thump** the glass, or **Shake** the table with a gentle, strong or violent quake.
- **Rebuild** the tank, sink **gravel drains** or **tamp** it, and repeat the same quake. Dashed outlines, a table and a chart compare the damage.
- **Compare** any two of the notebook's trials model by model, or **bring back** the tank that one began with.
- **Point** at any soil to see its grains magnified, with its water pressure and the weight above it.
- **Build** your own ground from loose sand, packed sand, clay and water, and add houses, towers, trees and pipes. **Undo** takes back a slip of the hand.

From the keyboard, Tab to the tank, move your hand with the arrow keys, and press or hold Space.

```
stet run      # serves it at http://127.0.0.1:8080
stet test     # runs the tests, some of them in Chromium
stet prove    # proves the claims
```

## Limits

- **A column has at most 47 layers.** After that it only takes more of its top soil, and says nothing.
- **A wait can still matter in a tank that isn't held,** since water that's been poured or squeezed goes on seeping. Only Rebuild and Bring back hold one, and only until it's thumped, shaken or altered.
- **The second half of a double click or tap lands on whatever is then under it.** After Bring back or "Throw it away" that can be the tank, and it works the tool.
- **A reload starts afresh,** with a new town and an empty notebook.
- **A row's tank is lost with the row,** at a 21st quake or a reload.
- **Undo goes back ten presses,** and there's no redo.

## Before work is thrown away

- **Rebuild asks first if the tank has been built on since it was last thumped or shaken,** and the board doesn't suggest it then. Otherwise it works at once.
- **A prepared tank's button and "Watch the lesson" ask first if the tank is altered,** which is when a soil, Water, Dig or a model has changed it, whether or not it's been shaken since. They don't ask for drains and tamping alone.
- **Bring back asks about an altered tank, unless a row that's still in the notebook began with it as it was last built or brought back,** before any thump or quake. So it asks if the tank was thumped before its only trial, or once aftershocks have pushed that row out. Building that Rebuild or Undo has undone doesn't count.
- **The question says what would be lost.** "Keep my tank", which has the focus, and Escape both leave everything as if the button hadn't been pressed. "Throw it away" does the button's work at the moment of the answer.
- **Until the answer, the tank and the other buttons can't be pressed,** but time and any quake go on. The teacher's own commands never raise the question.

## The hand and the notebook

- **While a quake shakes the table, every tool but Thump is refused.** A press only moves the magnifier, and a tool that's held when the quake starts lets go. After either, the board says to wait until the table stops, and the tool does nothing until it's pressed again after that. Picking a tool, Rebuild, choosing a tank and the notebook's buttons still work.
- **A thump during a quake works, and that row says ", thumped",** once, after any ", already shaken" and before any ", cut short". Later rows don't inherit the word.
- **Once the table has stopped, the first press that isn't refused closes the quake's row** before it takes effect, even if it's a thump. The row and its line on the chart stay as they stood. A row is only "cut short" by rebuilding, choosing a tank or bringing one back while the table shakes.
- **Left alone, a row closes** once the table is still and none of the sand is liquid, or 30 seconds after its quake began. Until then it's marked "still measuring". It says "<1%" if only a little was ever liquid.
- **The notebook keeps its last 20 rows,** whoever made them, and a lesson makes six. A 21st quake drops the oldest, and the trials' numbers go on counting.
- **A drain is refused** where there's no soil above or below the pointer, as beyond the walls, or where a drain already stands at that distance across. **A model is refused** where another is in the way. Neither is previewed where it has no room.
- **Clay that's poured or swapped in at a volcano's distance across, above its root, seals it,** whether it's spent or still gushing. That volcano is gone, and the clay there only cracks again as any clay does, over liquid sand. One that isn't sealed can still gush in a later quake. Sealing is building, even where clay was only swapped for clay.
- **A refused press isn't building.** It changes nothing in the tank, in the notebook, or in what Rebuild brings back.
- **Nor is a press that changes nothing,** such as Dig in the air, though it does close a row. A tool that's held counts as building from the moment that it changes the tank. Even the shortest tap does one step of its work.

## Undo

- **Undo takes back the latest press that built on the tank:** a drain, tamping, a soil, Water, Dig or a model. A hold or a drag is one press, until it's let go. Thumps, refused presses and presses that changed nothing don't count.
- **The tank is put back just as it stood before that press,** with its models, its name and what Rebuild would have given. One that was held is held again. So the press leaves no trace in the next row's name, or in which buttons ask first.
- **Pressing it again goes further back, through the last ten presses,** however long ago they were. Any thumps and quakes since are undone with them, but their rows stay. Presses are forgotten when Rebuild, Bring back, a prepared tank's button or the lesson replaces the tank.
- **It's disabled when there's no press to take back, and while a quake shakes the table,** since sand and water are conserved through every shake. Once the table has stopped it works again, and closes an open row as a press does. It never asks the question.
- **It lets go of a held tool and stops the lesson,** whose presses count like anyone's. The chosen strength stays, and so does a tool that the person picked.

## Comparing two trials

- **Compare shows a trial beside another, which can be changed to any other row.** That starts as the latest earlier row with the same quake whose whole name is this one's prepared tank, plus ", altered" if this one has it. Failing that it's the row before, and the oldest row starts alone.
- **It lists every house, tower and pipe in either trial,** left to right, named by kind and nearest centimeter across, as in "Tower at 61". Buildings have their worst sinking and tilt, and pipes their rise. A row's Sinking, Tilt and Pipe rise are the greatest of these.
- **Models pair up by name.** Any that share one pair in the order they were put in, and one with no partner gets a dash.
- **Each pair, and liquid sand and volcanoes, say how much less or more this trial had, or "same",** going by the figures as shown. "<1%" gets no difference.
- **It says which of these differ:** quake, prepared tank, altered, number of drains, tamped, already shaken, thumped and cut short. If more than one does, it warns "Not a fair test: change one thing at a time."
- **That goes by names alone.** Two tanks that were altered in different ways, or have their two drains in different places, count as alike. So no warning doesn't make a test fair.
- **Each trial gives the whole seconds that it was measured for,** or says "still measuring" while its figures keep up. Their two lines share a chart.
- **Comparing changes nothing in the tank, the notebook or Rebuild,** and time and any lesson go on. Close or Escape shuts it, and so does either row's dropping out of the notebook.

## Bringing a tank back

- **Bring back gives the tank just as it stood when that row's quake began,** with its models and its name, and chooses that quake's strength. Dashed outlines show where that trial left its models. An open row's own tank can be brought back.
- **The tank is then held.** So shaking it repeats its row exactly, however long the wait, for as long as both are measured and neither is thumped.
- **Like a prepared tank's button,** it stops the lesson, lets go of a held tool, closes an open row or cuts it short, and leaves Rebuild nothing to undo.
- **Once it has done its work, it scrolls the whole tank into view,** if it isn't already. The page stays where it is while the question is asked, and after "Keep my tank".

## A held tank

- **Rebuild and Bring back both hold their tank, with nothing moving.**
- **Drains and tamping work on it, show at once, and leave it held.** So with only those, no wait changes the next row.
- **A thump, a quake or any other building ends the hold.** A press that's refused or changes nothing doesn't.
- **The board says that the tank is held while Thump is in hand,** and otherwise explains the tool.

## On any screen

These hold from 320 pixels wide up, upright or sideways, by finger or mouse.

- **The page never scrolls sideways,** and every button is whole. A prepared tank's name takes two lines if it has to.
- **Each of the notebook's figures says what it is.** Up to 768 pixels wide a row is a card, with a label beside each figure. On a wider screen it's under headings.
- **The tank's whole picture fits on the screen, with room for a finger above or below it.** A drag that begins on the tank works the tool, and one that begins anywhere else scrolls, so every button can be reached without touching the tank.

## Its rules

### Proved

These hold for any tank, and for every call that returns.

Most are about one step of time, or one command, such as a press on the tank or an Undo. That a click, a key or a drag gives the right command, just once and with no other, is only tested. The rules that do speak of the page rest on Stet's model of a page, which is experimental.

**Sand and water**

- **Sand and water are each conserved through every shake,** exactly, and so are clay and gravel. The totals can only change when someone presses or holds a building tool, undoes a press, rebuilds the tank, chooses another or brings one back.
- **From the start of a quake until the table stops, nothing that's pressed or held on the tank changes those totals,** and nor does Undo. From a thump or a quake until it's next built on or a press is undone, the tank holds just as much as the one that's kept for Rebuild.
- **That goes for the lesson and the page too.** The compiler refuses any code in them that gives a command, or moves time on, except through the functions that are proved to keep those totals. The pointer, the keys on the tank and the tool buttons never send the command to undo a press, rebuild the tank, choose one or bring one back.

**Liquid ground**

- **A cell is liquid just while it's sand whose water pressure matches or exceeds the weight above it.** That's the soil and the water over it, its own upper half, and the load on its column. This holds after every change to the ground, so no cell is left liquid by an old reading.
- **Grains weigh 2.65 times as much as water,** rounded down, and the pressure is 500 times the water that the pores have no room for.
- **A column's load is always the sum of what the models in the tank put on it,** even before the first step. A model presses with its whole load, give or take a rounding, from 3 cm inside its sides, with at least half as far as its sides, and not at all from 5 cm beyond them. That it presses where it's drawn is only tested.
- **Dry ground is never liquid.** Nor is a cell that has any air left in its pores.
- **The flow along a layer takes sand only from cells that it's told are liquid.** Firm soil can still slide off a steep slope, or be washed out by a volcano.
- **A model sinks or floats through the soil only where there's liquid.** For a foot, that's within 3 cm to either side and from 1 to 7 cm below it. For a pipe, it's within 3 cm to either side of its middle, and from 3 cm above that to 6 cm below. So a tank with no liquid holds every model fast, though they ride up and down with the soil under them, as when dry sand settles. Which way a model moves, and how far, is only tested.
- **No model is left anchored above the ground,** where new soil would lift it. A foot whose soil has gone drops to the surface. Finding that surface is only tested.

**Volcanoes**

- **No volcano is left under clay that a tool adds to its column, above its root.** No tool but Clay seals one, and none makes one. That Clay leaves the other volcanoes alone, and seals one where it only swaps clay for clay, is only tested.
- **A volcano only begins at a cell of liquid sand that has clay right over it,** and its root never moves. So a sealed one can't come back in any other way. That a new one has to crack its way up before it gushes is only tested.

**What's shown**

- **The magnifier's readout gives the pressure and the weight above for the cell at its point,** in whole pascals, and says "liquid" just when that cell is. It never says so while its pressure reads less than its weight.
- **The share of liquid sand is that of the sand's grains that are in liquid cells,** rounded down, and a row notes the highest that it has sampled, and whether any sample had liquid at all. "All the sand" and "All the water" are the totals that are conserved, rounded down.
- **The list of cells that's made for the shaders marks a cell of soil as liquid just when it is.**
- These proofs stop at the figures and the list. What the page and the shaders do with them is only tested.

**Rebuild and the notebook**

- **Rebuild gives back the very tank that was kept,** with its models and its name, and with the table still. A tank is kept just before the first thump or quake since it was last built on, and only Rebuild, choosing a tank and bringing one back discard it. Nothing else replaces it but Undo, which puts back whatever was kept at the time of its press.
- **On the page, only Rebuild, Undo, Bring back, a prepared tank's button and the lesson replace the tank, and nothing empties the notebook.** Anything else leaves it the same prepared tank, with all that its name recorded. Only page/session.stet can change the experiment or start a lesson, and each function that it offers claims this. The compiler refuses a task or a handler elsewhere that tries. A function that's added to that file needs the same claims.
- **No button but Undo throws away an altered tank without asking.** Until the answer, nothing is thrown away, and only the "Throw it away" button goes ahead. The one exception is the next rule's.
- **Bring back only skips that question if a row began with the tank as it was built,** to the last grain and drop, with its models and its name. That's the tank that's kept for Rebuild, or the one that's there if it hasn't been thumped or shaken since it was built on or put back. The two may differ in a thump that was still spreading. It never asks if a row has exactly that tank.
- **Rebuild asks before it undoes anything that's been built since the last thump or quake.** That's proved where the totals or the name would change, apart from "already shaken". For other building, such as one more house in an altered tank, it's only tested.
- **No lesson starts on an altered tank.** That none is altered while a lesson plays is only tested.
- **"Keep my tank" changes nothing in the tank, the notebook, Rebuild or the lesson,** and neither time nor the teacher raises or answers the question.
- **A lesson that was asked for never goes back to an earlier part.** It stops once it's over. That it gets that far, and that the opening one repeats, is only tested.
- **Each quake gets one row, which is named for the tank as it stood just before.** The name records which prepared tank it was, how many drains were sunk, and whether it was tamped, otherwise altered or already shaken. A tank whose name tells of no building holds just as much of everything as the prepared one. Putting that record into words is only tested.
- **A closed row never changes,** in its name, its figures, its line or its tank, whatever is done and however much time passes. The notebook has at most 20 rows, numbered in order, and only loses its oldest when it's full and a quake starts.
- **All that a command can do to an open row is to mark it as thumped, or to close it.** It's marked just by a thump during its quake, and cut short just by Rebuild, choosing a tank or bringing one back during its quake.
- **No row goes on measuring a tank that a hand has changed,** unless that was during its quake, and then it's marked as thumped. A press or Undo leaves every row's figures and its line as they stood.
- **Time doesn't close a row in its first 30 seconds while the table shakes or any sand is liquid.** Counting those seconds is only tested.
- **A tool is noted as building, for the next row's name and for Rebuild, just when it changes a cell or the number of models, or seals a volcano.**
- **A refused press leaves the tank, the notebook and Rebuild just as they were,** and the tool takes no hold. Any other press of a building tool does take hold.

**Undo**

- **Undo gives back the very tank that its press found,** to the last grain and drop, with its models, its name, what Rebuild would have given, and whether it was held. That's the tank as the press began, even if it was held for a while before it changed anything.
- **A press counts once, however long it's held, and only if it changes the tank.** Every such press of a building tool counts, and the last ten are kept in order, through any time, thumps and quakes. They're all forgotten just when Rebuild, choosing a tank or bringing one back replaces it.
- **A press that's undone leaves no trace in the tank, in the next row's name or in Rebuild.** If it's undone at once, the same buttons ask first, too. That they do after a wait, a thump or a quake is only tested, and Bring back may ask anew if the tank's row has dropped out.
- **Undo works just when there's a press to take back and the table is still,** and otherwise changes nothing in the tank or the notebook. It lets go of a held tool, stops the lesson, and never asks. That the page still has the same strength and a person's tool afterward is only tested.

**A held tank**

- **A tank that's rebuilt or brought back is held just until it's thumped, shaken, altered or replaced.** Only a drain, the tamper or Undo changes anything in it until then, whatever is pressed and however much time passes. That its picture stands still, and shows the drains and tamping, is only tested.
- **After Rebuild or Bring back, and any drains, tamping and Undo, time changes nothing at all unless the tamper is down.** That's why no wait changes the next row, though a slow pupil's row and a prompt one's are only set side by side in tests.

**Bringing back and comparing**

- **Bring back gives the very tank that its row's quake began with,** with that row's name and strength, no tool in action and nothing to rebuild.
- **A quake starts from nothing but its tank and its strength, and each step of an open row follows from that tank and that row alone.** Only a thump, which marks the row, can come between them. That's why a tank that's brought back repeats its row, though two whole rows are only set side by side in tests.
- **A row's Sinking, Tilt and Pipe rise are the greatest of its models' figures,** or 0 if it has none. Measuring each model is only tested.
- **Comparing changes nothing in the tank, the notebook, Rebuild or the lesson.** The compiler refuses a call from the comparison to any function that could.
- **A comparison has something to show just while its rows are in the notebook.** It starts beside the latest earlier control, or else the row before, and alone just when there's no earlier row. Which rows count as controls is only tested.
- **Every house, tower and pipe of either trial is in a pair, and no tree is.** The pairs go from left to right by their names, and the first of a name in one trial is with the first in the other, and so on. That each model has the right name and is listed once, and that each trial's figures are in its own column, is only tested.

### Only tested

- Where a drain or a model has room, which the claims on presses share with the code, and what each tool does to the soil.
- What's in each prepared tank, and where a model is drawn, given the places of its feet.
- That anything happens at all: water seeps, loose sand turns liquid, buildings sink, pipes float, volcanoes erupt and die down, and drains and tamping help.
- That a quake lasts ten seconds, that its row stays open for all of them, and that it does then close by itself.
- Each model's sinking, tilt and rise, and where a trial left it. A row's volcanoes, its line on the chart, the words of its name, and what the board says.
- A comparison's rounding, differences, seconds and warning, its focus and its keys, and that it and the notebook fit a phone and a laptop.
- That the same quake does the same thing to the same tank, and that the lesson's trials show what the teacher says.
- The question's words, its focus, Escape, that it shuts out the rest of the page, and that it fits a phone.
- That Undo's button is disabled when it can't work, and is in sight on a phone and a laptop, and that Bring back scrolls to the tank.
- All that's under "On any screen", in Chromium. The layout is measured on 114 screens from 320 to 1920 pixels wide, and a finger swipes on five sideways phones. A test can't see a card's labels, so it checks their words and that they have room.
- That the pointer lands where it points, that the keyboard can work every tool, and that a tap works one.
- The picture and the page's figures. Tests look on the canvas for the soils, the water, the pressure, the models, the volcanoes and the tools, compare its liquid with the magnifier's readout across a shaken tank, and read back the captions, the gauges and the notebook.
- That nothing panics.

### Checked at run time

Wherever it isn't proved, the page checks that an index is in range, that a whole number doesn't overflow, and that no amount of soil or water is negative. It panics if one fails.

## What was decided

- It's a toy, and its rates are chosen to be good to watch. Its pascals and centimeters are no guide to real ground.
- Only sand turns liquid. Clay and gravel never do, whatever their pressure.
- Rebuild goes back to just before the first thump or quake since the tank was last built on. So someone who builds on a wreck and shakes it gets that wreck back, and the notebook calls it "already shaken". A prepared tank's button always gives a fresh one.
- A tool that's held lets go at Rebuild too, so that it doesn't go on to work on the rebuilt tank.
- Undo is disabled during a quake, though Rebuild isn't. Working then would either change the totals in the middle of a shake, or be a new way to cut a row short.
- Undo leaves the notebook's rows, the dashed outlines and the magnifier's place alone. If it stops the lesson, the teacher's tool is put down for Thump, as at any other button.
- On a short screen the tank's picture is narrower than the page, and the notebook's box is always high enough for one card.
- Bring back scrolls no further than it takes to show the tank, so on a phone the board above it can stay out of sight.
- A drain stands wherever at least half of the soil from the floor up is gravel. So it still stands under a thin cover, gravel that has slid off it isn't one, and a new one can go where it was dug out. A row counts the drains that were sunk, and says "altered" too if one was dug out again.
- Clay only seals a volcano where it's poured or swapped in. Clay that slides there from a heap beside it doesn't.
- On a phone, "Keep my tank" is on the right, over Rebuild, so that a double tap can't throw the tank away.
- A difference in liquid sand is in points, since going from 49% to 33% isn't 16% less. A building that sank and tilted alike says "same" once.
- A comparison covers the page until it's shut, and a click outside doesn't shut it, so a double click on Compare leaves it open.
- If a thump was still spreading when a quake began, Bring back gives that too, and holds it. Rebuild stops it, and the row still counts as having that tank.
- Bring back goes by the tanks themselves, so any row will do, even one whose tank was built separately and came out just the same.
- The tamper goes on pounding in a held tank, since it's the hand that moves it.
- Tamping mops up the water that it presses out, and poured soil spills any water that it lifts too high.
- Models weigh on the ground, but take up none of its room. The single grains, the spray and the magnifier's view are drawn from the cells, and aren't counted themselves.
- The picture blends neighboring cells, and the magnifier's grains ease from one look to the next, so either can show liquid a little beyond where it is, or a moment after. The readout does neither.
- The lesson doesn't start by itself for someone who prefers reduced motion.

## The code

It's all in site/src. The tank is 120 columns of cells, which hold whole numbers. A cell is as tall as what's in it, so layers bend as sand moves.

| | |
|-|-|
| rules/ | The cell, the tank, and the survey that says what's liquid. Start here. |
| ground/ | Seeping, settling, flowing, sliding and sloshing, and what the tools do to the soil |
| world.stet | One step of the ground, its models and its volcanoes |
| experiment.stet | Commands, trials, undoing, rebuilding and bringing back. The lesson gives the same commands that a person does. history.stet keeps the presses for Undo. |
| comparison.stet | One trial beside another. figure.stet rounds for it and for the notebook. |
| draw/ | The shaders, beginning with painter.stet |
| app.stet, page/ | The page. session.stet holds its experiment, and screen.stet runs and draws that. |

The page uses Stet's look, its icons, widgets/dialog and extra/data_table. It leaves four parts that might have fitted. The other trial is picked with the browser's own select and not widgets/combobox, because there are at most 19 to choose from. The prepared tanks aren't tabs, because choosing one discards the tank, which an arrow key shouldn't do. There are no tooltips, because each tool is labeled and the board explains the one in hand. It doesn't use widgets/shortcuts, because each command is a button in plain view, and the tank's own keys have to be held, which that doesn't report.
