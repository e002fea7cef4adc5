# Reviews

## 2027-01-09, of 1f309fe

**Tried,** on the built page in Chromium, with a mouse, keys and touch:
- Waits: odd text, each way of leaving the field, Undo, and a change of rules or pace afterward.
- 233 random parades, with random traditions and most of them pegged, and 482 waits set in them. No wait came out short, no command was off its foot or without room, and no peg or finishing spot moved. Undo restored the plan, and so did changing the stride back on a pegged route.
- Saving a file, starting over and opening it again, twice. A file cut short, unreadable saved work, full storage, and two tabs.
- 96 marchers over 1,900 steps: setting a wait took under a second, and the preview kept time. Printing the card and Finish, and the card on a phone.

Nothing that's proved was found false, and no saved work was lost. Sound and other browsers weren't tried.

### Bugs, worst first

Each begins with the example, in a window of 1280 by 800.

1. **The chalk measurements are wrong for a square whose west side isn't due north and south.**
   - *Input:* peg the route. Under Square, move the south-west corner (Corner 5) 5 m west. Open Finish.
   - *Right:* Finish says "Measure from the west and north edges of the square, and chalk each spot", so doing that should find the spot. Joan Okafor hasn't moved, and nor has the edge due west of her, which is about 15.2 m away.
   - *Seen:* her "From west" goes from 15.2 m to 20.2 m, so her mark is chalked 5 m out. On the card, peg 5 goes from 32.9 m to 37.9 m in the same way. Nothing on the page or in README.md says what these are really measured from.
   - The untouched example has it too. Sam Whitlock is given 15.2 m, but the edge beside him slants, and is 14.5 m away. His mark would be 0.7 m out of line with his rank.
2. **A click on the track goes to another step, if a wait or a step has just been typed.**
   - *Input:* choose Step off, and type 30 as its wait. Without pressing Enter, click the footprint of step 15. Press "Add Eyes left".
   - *Right:* the wait is set, and the preview goes to step 15, where the command is then added. It does go to 15 if the wait is 5.
   - *Seen:* the preview goes to step 59, and Eyes left is added on 63. With 61 typed under "On step" instead, the click goes to 65.
3. **A drag does nothing, if a step or a limit has just been typed.**
   - *Input:* under Square, choose Right turn, type 101 under "On step", and drag the fountain without pressing Enter. Or under Ranks, type 75 as Arthur Bell's limit, and drag Eyes front four steps earlier.
   - *Right:* the number is entered and the thing is dragged, as happens after typing a wait or a width.
   - *Seen:* the number is entered, and the fountain or the command stays where it was.
4. **Pause doesn't pause, if a wait has just been typed.**
   - *Input:* choose Step off, press Rehearse, type 10 as the wait, and press Pause.
   - *Right:* the wait is set, and the preview stops.
   - *Seen:* the wait is set, and the preview marches on from step 19.

### For the owner to decide

- **A silence can be shortened without a word about it.** Add a Left turn on 103, with a wait of 120. Give Right turn 8 steps of warning: the page says that 1 command moved, and the card has "Wait 1:57". At 120 steps a minute instead, it has "Wait 1:48", which the ticket asks for. Should the page say when a wait that was typed gets shorter?
- **A wait can be longer than the ticket says.** At 50 steps a minute, 12 for the Halt gives step 95 and shows 13, since step 94 is the wrong foot. README.md gives this rule.
- **"2.00" is taken as 2 seconds,** though someone may mean two minutes. "2:00" and "1.30" are answered with the range.
- **Ctrl+Z in the wait's field undoes the typing, and not the wait.** Put Right turn on 98, set its wait to 120, and press Ctrl+Z. The field shows 3 while the command stays on 307. Leaving the field then puts it on 97, and not 98.
- **"Ready for parade" can leave the column bent.** With no landmarks or limits, use Step off on 5, Left wheel on 19 and Halt on 29. It's ready, with two ranks facing north and three north-east. README.md allows this. A track with only an Eyes left is ready too, though it never steps off.
- **Names that have commas run together,** as in "Bell, A., Lund, P. and Reid, W..". Semicolons are only for those who go by their place.
- **Saved work that can't be read is out of the marshal's reach** after his next change, and the warning goes. It's then only in the browser's storage, as README.md says.

## 2027-01-09, a second look, of 25f8a8d

The code is as it was above, so those four bugs are still open. This looks where that review didn't.

**Tried,** on the built page in Chromium:
- 681 random parades of up to 70 marchers, against a separate model that walks the route a centimeter at a time. Finishing spots, longest strides, who's flagged, how many commands aren't obeyed, and meetings all agreed. No edge or landmark was missed, though nine were given one step late. Three times, two of one file came up to 6 mm inside the 45 cm, and no crowding was listed. Pegging each parade and then renaming it moved nothing.
- Square: adding, dragging, resizing and removing, by mouse and keys, and dragging by touch. Typed widths, and shortcuts behind a dialog.
- Ranks and Tradition: swaps, removals, double clicks, and names in other scripts, with a reload. Odd text under "On step". Moving pegged commands there and back.
- The drum and the voice, by recording what the browser was asked to play. The example's words all came, in order and evenly timed. Nobody listened.
- Sorting Finish, long words on the card, the print styles in dark mode, and small windows.
- 96 marchers, 40 landmarks and 30 wheels over 2,000 steps. No change took much over a second.

Nothing that's proved was found false. Other browsers weren't tried.

### Bugs, worst first

Each begins with the example, under Square, in a window of 1280 by 800.

1. **Delete, pressed for a new corner or landmark, removes a command instead.**
   - *Input:* click the Left wheel on step 35. Pull the north side's "30.0 m" to make a corner, which is then ringed as the chosen piece. Press Delete.
   - *Right:* the corner goes, as it does if it's clicked first. At the least, the route is left alone, since the marshal has gone on to something else.
   - *Seen:* the corner stays, and the wheel is removed with no notice. Undo brings it back, if he sees it in time.
   - The wheel also goes if Delete follows adding a tree, or clicking the fountain and its "Across" slider. With no command chosen, Delete does nothing to the new corner or tree.
2. **Escape doesn't cancel pulling out a corner.**
   - *Input:* pull on the north side's "30.0 m", and press Escape before letting go.
   - *Right:* the square is as it was, with six corners. The list of shortcuts says that Escape cancels a drag, and it does for the starting point.
   - *Seen:* a seventh corner is left in the middle of that side, and is saved. One Undo after a finished pull leaves such a corner too.

### For the owner to decide

- **On a pegged route, moving Step short past a wheel puts its peg off the route.** Peg the example, and type 15 as Step short's step, which makes it ready. Type 69 to put it back. It goes to 53, and "misses its peg by 7.5 m", though that peg was planted by this very move. README.md's rule allows it: the peg is placed before the wheels are re-timed. Should a command that has just been moved always be on its peg?
- **The card leaves out things that its route depends on.** It doesn't give the short step, the spacing or the starting point's measurements. With the short step at 50% and not 70%, its words are just the same, though Arthur Bell finishes 1.9 m away. Forming up at 70°, 85° or 90° is "facing east" each time.
- **One Undo can take back several changes.** Set the stride to 54 cm, rehearse, look at the card, and set 75 cm. Undo gives 64 cm, and neither Undo nor Redo reaches 54. A wheel's angle and then its radius are undone together too.
- **A command can be added ahead of the one before it.** On an empty track, add Step off, add Halt on 25, and press "Add Left turn". It goes on 22, the nearest step with room, and isn't obeyed.
- **The arrow keys on a rule's foot move commands for good.** Going down from "Left foot" to "Either foot" for Left wheel passes "Right foot". Unpegged, the wheels are left on 36 and 50, though 35 and 49 suit the rule that was wanted.
- **A name with a rank in front loses the name in the pictures.** Under Finish, "Sgt. Arthur Bell" is tagged "Sgt.", like every other sergeant.
- **A limit that's typed but not entered is lost on a reload,** and flags nobody until then. A name is kept letter by letter.
- **A double click can act twice, on different things.** On Joan Okafor's Remove, it also removes Colin Frost, who has filled her place. On the footprint of step 44, it goes to step 77, since the track scrolls in between.
