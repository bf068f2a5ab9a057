# When the Ground Goes Soft

A classroom tank of wet sand on a shaking table, drawn in the browser by WebGPU. Shaking settles loose grains closer, and the water between them glows blue as it takes their weight. Where it takes all of it, the sand swirls like a liquid: buildings sink and lean, pipes float up, and sand volcanoes break through the clay.

Left alone, the page plays the teacher's lesson. Press the tank or any of its buttons to take over.

- **Thump** the glass, or **Shake** the table with a gentle, strong or violent quake.
- **Rebuild** the tank, sink **gravel drains** or **tamp** it, and repeat the same quake. Dashed outlines, a table and a chart compare the damage.
- **Point** at any soil to see its grains magnified, with its water pressure and the weight above it.
- **Build** your own ground from loose sand, packed sand, clay and water, and add houses, towers, trees and pipes.

```
stet run      # serves it at http://127.0.0.1:8080
stet test     # runs the tests, some of them in Chromium
stet prove    # proves the claims
```

## The hand and the notebook

- **While a quake shakes the table, every tool but Thump is refused.** A press only moves the magnifier, and a tool that's held when the quake starts lets go. After either, the board says to wait until the table stops, and the tool does nothing until it's pressed again after that. Picking a tool, Rebuild and choosing a tank still work.
- **A thump during a quake works, and that row says ", thumped",** once, after any ", already shaken" and before any ", cut short". Later rows don't inherit the word.
- **Once the table has stopped, the first press that isn't refused closes the quake's row** before it takes effect, even if it's a thump. The row and its line on the chart stay as they stood. A row is only "cut short" by rebuilding or choosing a tank while the table shakes.
- **A drain is refused** where there's no soil above or below the pointer, as beyond the walls, or where a drain already stands at that distance across. **A model is refused** where another is in the way. Neither is previewed where it has no room.
- **A refused press isn't building.** It changes nothing in the tank, in the notebook, or in what Rebuild brings back.

## Its rules

These are proved, for any tank and for every call that returns:

- **Sand and water are each conserved through every shake,** exactly, and so are clay and gravel. The totals can only change when someone presses or holds a building tool, rebuilds the tank, or chooses another.
- **From the start of a quake until the table stops, nothing that's pressed or held on the tank changes those totals.**
- **A cell is liquid just while it's sand whose water pressure matches or exceeds the weight above it.** That's the soil and the water over it, its own upper half, and the load on its column. This holds after every change to the ground, so no cell is left liquid by an old reading.
- **Dry ground is never liquid.** Nor is a cell that has any air left in its pores.
- **The flow along a layer takes sand only from cells that it's told are liquid.** Firm soil can still slide off a steep slope, or be washed out by a volcano.
- **No row goes on measuring a tank that a hand has changed,** unless that was during its quake, and then it's marked as thumped. A press leaves every row's figures and its line as they stood, and a closed row doesn't change as time passes.
- **A tool that's at work on the tank has always been noted** among the changes that name the next row.
- **A refused press leaves the tank, the notebook and Rebuild just as they were,** and the tool takes no hold.

These are only tested:

- The formulas for a cell's weight and its pressure, which the claims share with the code, and the load that a model puts on its columns.
- Where a drain or a model has room, which the claim on refused presses shares with the code, and that the other presses do work.
- The words of a row's name, its count of drains, that only a thumped row says so, and when the board says to wait.
- That anything happens at all: water seeps, loose sand turns liquid, buildings sink, pipes float, volcanoes erupt and die down, and drains and tamping help.
- That the same quake does the same thing to the same tank, and that the lesson's trials show what the teacher says.
- The picture and the page's figures. Tests look on the canvas for the soils, the water, the pressure, the models, the volcanoes and the tools, and read back the captions, the gauges and the notebook.
- That nothing panics.

## What was decided

- It's a toy, and its rates are chosen to be good to watch. Its pascals and centimeters are no guide to real ground.
- Only sand turns liquid. Clay and gravel never do, whatever their pressure.
- Rebuild goes back to just before the first thump or quake since the tank was last built on. So someone who builds on a wreck and shakes it gets that wreck back, and the notebook calls it "already shaken". A prepared tank's button always gives a fresh one.
- A tool that's held lets go at Rebuild too, so that it can't work unnoted on the rebuilt tank.
- A drain stands wherever at least half of the soil from the floor up is gravel. So it still stands under a thin cover, gravel that has slid off it isn't one, and a new one can go where it was dug out. A row counts the drains that were sunk, and says "altered" too if one was dug out again.
- Tamping mops up the water that it presses out, and poured soil spills any water that it lifts too high.
- Models weigh on the ground, but take up none of its room. The single grains, the spray and the magnifier's view are drawn from the cells, and aren't counted themselves.
- The lesson doesn't start by itself for someone who prefers reduced motion.

## The code

It's all in site/src. The tank is 120 columns of cells, which hold whole numbers. A cell is as tall as what's in it, so layers bend as sand moves.

| | |
|-|-|
| rules/ | The cell, the tank, and the survey that says what's liquid. Start here. |
| ground/ | Seeping, settling, flowing, sliding and sloshing, and what the tools do to the soil |
| world.stet | One step of the ground, its models and its volcanoes |
| experiment.stet | Commands, trials and rebuilding. The lesson gives the same commands that a person does. |
| draw/ | The shaders, beginning with painter.stet |
| app.stet, page/ | The page |

The page uses Stet's look, its icons and extra/data_table. It leaves three parts that might have fitted. The prepared tanks aren't tabs, because choosing one discards the tank, which an arrow key shouldn't do. There are no tooltips, because each tool is labeled and the board explains the one in hand. There are no shortcuts, because each command that needs no pointer is a button in plain view.
