# Reviews

## 2027-01-08, after "Undo a slip of the hand"

Places in the tank are in centimeters, across from the left wall and up from the floor.

### What was tried

- 60 random sessions of 70 moves each, over all five tanks: every tool, drags past the walls and the floor, quakes, Undo, Rebuild and Bring back. Each Undo was checked against a separate list of earlier tanks. Nothing panicked, every quake conserved its sand and water, and each Undo gave back the same cells, models, name and hold.
- The page in Chromium, with a mouse and with a touch screen, from 320 to 1366 pixels wide, upright and sideways. That took in double clicks, two fingers, a drag off the tank, a full notebook and 150 random steps.
- The gaps that README.md names. Those that could hurt are listed below.

Both bugs need a touch screen. In a page test, call `tab.add_touch_screen()` before `tab.visit("/")`.

### Bugs

**1. On a phone that's held sideways, Bring back leaves the person stuck in the tank.**

- **Input:** a touch screen of 844 by 390. Press "Let me try" and Shake, pick Dig, scroll down, and press Bring back on trial 1. Then swipe up or down the middle of the screen, to get to Shake.
- **Right answer:** the person can get to Shake and Undo without changing the tank. A tank is brought back so that its quake can be repeated, and the ticket says that Undo must fit a phone.
- **What it did:** the tank's picture, 828 by 414, filled the screen, with no button in sight. No swipe scrolled the page, even one that began 3 pixels from its edge. Each worked the tool instead: one swipe up took the sand from 16,544 to 16,420 mL, and ended the hold. With Thump in hand it ends the hold too, and Undo doesn't take back a thump. The same happens at 740 by 360.

**2. On a 360 by 740 phone, "Empty tank" is pushed off the screen.**

- **Input:** open the page on a touch screen of 360 by 740.
- **Right answer:** the ticket's case 8 says "At 360 by 740 nothing is pushed out sideways."
- **What it did:** the button ran from 286 to 382 pixels across, so its label was cut off in the middle of "tank", and the whole page scrolled sideways by 22 pixels. It overflows at 375 too, and fits at 384. With a mouse and no touch screen, it fits at 360.

### For the owner to decide

- **A second click can land on the tank.** At 1366 by 768, dig in Town, press Town, and double click "Throw it away": the second click digs the fresh town. At 844 by 390, a double tap on Bring back works the tool on the tank that it has just brought back, which is then no longer held.
- **"Watch the lesson" can drop a pupil's tank without asking.** With a full notebook whose oldest row is "Town, altered", that row and its tank were gone within 15 seconds. A whole lesson makes six rows. Any 21st quake does the same, and a reload loses everything.
- **Aftershocks can lose a tank too.** Water the town, shake it 21 times, and bring back trial 2. Nothing asks, and the notebook, Rebuild and Undo then have no way back to the unshaken tank. The ticket accepts this.
- **A slip that's been thumped and rebuilt can't be undone.** Drag Dig from (10, 15) to (50, 15), thump, and press Rebuild. It doesn't ask, the trench stays, and Undo is disabled. The ticket asks for this.
- **An undone press can still change whether Bring back asks.** Bring back an altered tank, sink a drain, shake 20 times and press Undo. Bring back now asks, and didn't before the drain. That's safer, but it's an exception to one of the ticket's two rules.
- **Different tanks can have the same name.** Drains at 54.5 and 68.5 give 33% liquid and 2.8 cm of pipe rise, and drains at 2.5 and 117.5 give 36% and 11.1 cm. Both rows are "Town, 2 drains", and names are all that Compare goes by when it says what differs.
- **A full column ignores a new soil, and says nothing.** In Empty tank, after 47 layers of clay and sand by turns, each 0.7 cm thick, a whole sweep of sand added none.

## 2027-01-08, a second look

The program hasn't changed since the review above. Places are as they are there.

### What was tried

- The ground: four prepared tanks at each strength after waits of up to two minutes, tanks layered and wetted by hand, full and flooded ones, single drains, whole tanks tamped, aftershocks, and five minutes at rest after digging. Nothing panicked, no water that was measured rose over the rim, and in 24 trials each row counted every volcano that gushed.
- The notebook in Chromium, from 390 to 1366 pixels wide, and sorted by six of its columns. A comparison of a tank full of pipes, which listed 88 models.
- A hidden tab and a lost GPU in the middle of a quake, whose row Bring back still repeated exactly. Shake, Undo and the question from the keyboard, and double clicks that raise the question.

### Bugs

**1. On a tablet, the notebook's figures have no labels.**

- **Input:** open the page at 768 by 1024, press "Let me try" and Shake, wait 31 seconds, and scroll down to the notebook.
- **Right answer:** each figure says what it is, as it does at 640 pixels wide ("Sinking 6.0 cm") and at 769 (under a heading). Pupils are there to compare the damage, and can't tell a building's sinking from a pipe's rise without that.
- **What it did:** the row was a bare list, with no headings and no labels: "Town", "Strong", "49%", "6.0 cm", "14°", "12.0 cm", "4". It's the same at 641 pixels with a mouse, so it seems to take in every width between the two, and with them many sideways phones. It shows in a screenshot, and the cells' text is just as it should be.

**2. Sorting by Liquid sand puts "<1%" among the rows that had none.** This one is small.

- **Input:** at 1366 by 768, shake Dry town with Strong, Island with Gentle, and Dry town with Gentle, and let each row close. Press the heading "Liquid sand", and then press it again.
- **Right answer:** 0%, 0%, <1%, and then the reverse. README.md says that "<1%" means that a little was liquid, which is more than none.
- **What it did:** 0%, <1%, 0%, both times.

### For the owner to decide

- **After Rebuild, a wait can make a drain seem to do harm.** In Dry town, drag Water from (0.5, 25) to (119.5, 25) in three seconds, and shake a second later: 24% liquid, and 2.7 cm of pipe rise. Press Rebuild, sink a drain at (110.5, 30), wait 20 seconds and shake: 29% and 10.0 cm. Compare says "What differs: number of drains", with no warning. With no drain it's 37% and 12.0 cm, and Compare says "Nothing differs." The water goes on seeping in a rebuilt tank, and only Bring back holds one. But Rebuild is what the board tells pupils to use. The prepared tanks' figures didn't change with a wait.
- **Bring back can lose an unshaken tank without asking, with just one row in the notebook.** Hold Water at (40, 45) for a second, thump ten times across the town at a height of 15, wait 30 seconds, and run a trial. Press Rebuild, and then Bring back trial 1. Nothing asks, and Undo and Rebuild are disabled. The notebook only has the thumped tank, which gives 11% liquid where the lost one gave 47%. README.md names this gap, but the ticket only accepts the one after 20 aftershocks.
- **A buried model weighs on the soil above it.** In Empty tank, stand a house at 60, and hold Loose sand at (60, 24) for 30 seconds. At (60.5, 20), which is 10 cm over its roof, "Weight above" reads 796 Pa. With no house it's 502 Pa. That follows README.md's rule, but it isn't the weight above.
- **A row that's closed early looks like a whole one in the notebook.** Shake the town, and press Rebuild as soon as the table stops. The row is plain "Town", with 5.4 cm of sinking where a wait gives 6.0 cm. Only the seconds in Compare, and the line on the chart, tell them apart.
- **"Throw it away" can come up right under Bring back.** On a touch screen of 1024 by 1366, run two trials, dig, and tap the left half of Bring back on trial 1. A true double tap is ignored, but a second tap 0.7 seconds later threw the tank away.
