# Reviews

## 2027-01-08, after "Undo a slip of the hand"

Places in the tank are in centimeters, across from the left wall and up from the floor.

### What was tried

- 60 random sessions of 70 moves each, over all five tanks: every tool, drags past the walls and the floor, quakes, Undo, Rebuild and Bring back. Each Undo was checked against a separate list of earlier tanks. Nothing panicked, every quake conserved its sand and water, and each Undo gave back the same cells, models, name and hold.
- The page in Chromium, with a mouse and with a touch screen, from 320 to 1366 pixels wide, upright and sideways. That took in double clicks, two fingers, a drag off the tank, a full notebook and 150 random steps.
- The gaps that README.md names. Those that could hurt are listed below.

Both bugs need a touch screen. In a page test, call `tab.add_touch_screen()` before `tab.visit("/")`.

### Bugs

**1. On a phone that's held sideways, Bring back leaves the person stuck in the tank.**

- **Input:** a touch screen of 844 by 390. Press "Let me try" and Shake, pick Dig, scroll down, and press Bring back on trial 1. Then swipe up or down the middle of the screen, to get to Shake.
- **Right answer:** the person can get to Shake and Undo without changing the tank. A tank is brought back so that its quake can be repeated, and the ticket says that Undo must fit a phone.
- **What it did:** the tank's picture, 828 by 414, filled the screen, with no button in sight. No swipe scrolled the page, even one that began 3 pixels from its edge. Each worked the tool instead: one swipe up took the sand from 16,544 to 16,420 mL, and ended the hold. With Thump in hand it ends the hold too, and Undo doesn't take back a thump. The same happens at 740 by 360.

**2. On a 360 by 740 phone, "Empty tank" is pushed off the screen.**

- **Input:** open the page on a touch screen of 360 by 740.
- **Right answer:** the ticket's case 8 says "At 360 by 740 nothing is pushed out sideways."
- **What it did:** the button ran from 286 to 382 pixels across, so its label was cut off in the middle of "tank", and the whole page scrolled sideways by 22 pixels. It overflows at 375 too, and fits at 384. With a mouse and no touch screen, it fits at 360.

### For the owner to decide

- **A second click can land on the tank.** At 1366 by 768, dig in Town, press Town, and double click "Throw it away": the second click digs the fresh town. At 844 by 390, a double tap on Bring back works the tool on the tank that it has just brought back, which is then no longer held.
- **"Watch the lesson" can drop a pupil's tank without asking.** With a full notebook whose oldest row is "Town, altered", that row and its tank were gone within 15 seconds. A whole lesson makes six rows. Any 21st quake does the same, and a reload loses everything.
- **Aftershocks can lose a tank too.** Water the town, shake it 21 times, and bring back trial 2. Nothing asks, and the notebook, Rebuild and Undo then have no way back to the unshaken tank. The ticket accepts this.
- **A slip that's been thumped and rebuilt can't be undone.** Drag Dig from (10, 15) to (50, 15), thump, and press Rebuild. It doesn't ask, the trench stays, and Undo is disabled. The ticket asks for this.
- **An undone press can still change whether Bring back asks.** Bring back an altered tank, sink a drain, shake 20 times and press Undo. Bring back now asks, and didn't before the drain. That's safer, but it's an exception to one of the ticket's two rules.
- **Different tanks can have the same name.** Drains at 54.5 and 68.5 give 33% liquid and 2.8 cm of pipe rise, and drains at 2.5 and 117.5 give 36% and 11.1 cm. Both rows are "Town, 2 drains", and names are all that Compare goes by when it says what differs.
- **A full column ignores a new soil, and says nothing.** In Empty tank, after 47 layers of clay and sand by turns, each 0.7 cm thick, a whole sweep of sand added none.
