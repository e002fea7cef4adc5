# Reviews

## 2027-01-09, of 1f309fe

**Tried,** on the built page in Chromium, with a mouse, keys and touch:
- Waits: odd text, each way of leaving the field, Undo, and a change of rules or pace afterward.
- 233 random parades, with random traditions and most of them pegged, and 482 waits set in them. No wait came out short, no command was off its foot or without room, and no peg or finishing spot moved. Undo restored the plan, and so did changing the stride back on a pegged route.
- Saving a file, starting over and opening it again, twice. A file cut short, unreadable saved work, full storage, and two tabs.
- 96 marchers over 1,900 steps: setting a wait took under a second, and the preview kept time. Printing the card and Finish, and the card on a phone.

Nothing that's proved was found false, and no saved work was lost. Sound and other browsers weren't tried.

### Bugs, worst first

Each begins with the example, in a window of 1280 by 800.

1. **The chalk measurements are wrong for a square whose west side isn't due north and south.**
   - *Input:* peg the route. Under Square, move the south-west corner (Corner 5) 5 m west. Open Finish.
   - *Right:* Finish says "Measure from the west and north edges of the square, and chalk each spot", so doing that should find the spot. Joan Okafor hasn't moved, and nor has the edge due west of her, which is about 15.2 m away.
   - *Seen:* her "From west" goes from 15.2 m to 20.2 m, so her mark is chalked 5 m out. On the card, peg 5 goes from 32.9 m to 37.9 m in the same way. Nothing on the page or in README.md says what these are really measured from.
   - The untouched example has it too. Sam Whitlock is given 15.2 m, but the edge beside him slants, and is 14.5 m away. His mark would be 0.7 m out of line with his rank.
2. **A click on the track goes to another step, if a wait or a step has just been typed.**
   - *Input:* choose Step off, and type 30 as its wait. Without pressing Enter, click the footprint of step 15. Press "Add Eyes left".
   - *Right:* the wait is set, and the preview goes to step 15, where the command is then added. It does go to 15 if the wait is 5.
   - *Seen:* the preview goes to step 59, and Eyes left is added on 63. With 61 typed under "On step" instead, the click goes to 65.
3. **A drag does nothing, if a step or a limit has just been typed.**
   - *Input:* under Square, choose Right turn, type 101 under "On step", and drag the fountain without pressing Enter. Or under Ranks, type 75 as Arthur Bell's limit, and drag Eyes front four steps earlier.
   - *Right:* the number is entered and the thing is dragged, as happens after typing a wait or a width.
   - *Seen:* the number is entered, and the fountain or the command stays where it was.
4. **Pause doesn't pause, if a wait has just been typed.**
   - *Input:* choose Step off, press Rehearse, type 10 as the wait, and press Pause.
   - *Right:* the wait is set, and the preview stops.
   - *Seen:* the wait is set, and the preview marches on from step 19.

### For the owner to decide

- **A silence can be shortened without a word about it.** Add a Left turn on 103, with a wait of 120. Give Right turn 8 steps of warning: the page says that 1 command moved, and the card has "Wait 1:57". At 120 steps a minute instead, it has "Wait 1:48", which the ticket asks for. Should the page say when a wait that was typed gets shorter?
- **A wait can be longer than the ticket says.** At 50 steps a minute, 12 for the Halt gives step 95 and shows 13, since step 94 is the wrong foot. README.md gives this rule.
- **"2.00" is taken as 2 seconds,** though someone may mean two minutes. "2:00" and "1.30" are answered with the range.
- **Ctrl+Z in the wait's field undoes the typing, and not the wait.** Put Right turn on 98, set its wait to 120, and press Ctrl+Z. The field shows 3 while the command stays on 307. Leaving the field then puts it on 97, and not 98.
- **"Ready for parade" can leave the column bent.** With no landmarks or limits, use Step off on 5, Left wheel on 19 and Halt on 29. It's ready, with two ranks facing north and three north-east. README.md allows this. A track with only an Eyes left is ready too, though it never steps off.
- **Names that have commas run together,** as in "Bell, A., Lund, P. and Reid, W..". Semicolons are only for those who go by their place.
- **Saved work that can't be read is out of the marshal's reach** after his next change, and the warning goes. It's then only in the browser's storage, as README.md says.
