# Parade Drill Rehearsal

A marching timeline for a marshal who has one rehearsal. He places commands along a track of steps, and the page marches the whole formation through them. It shows the foot that each command falls on, who is asked for too long a stride, and where everyone ends up. Then it prints his calling card.

It's a web page with no server, written in Stet. Stet's pages are experimental, and this one has been tried only in Chromium.

    stet run --watch    # serves it at http://127.0.0.1:8080, with Node 22.15 or later
    stet test           # runs the tests, many of which need Chromium
    stet prove          # proves the claims
    stet release        # writes the site to site/dist

## Using it

It opens on an example, in which two members are asked for too much.

- **Rehearsal.** Press Rehearse to watch, with a drum and a voice if you like. Click a step on the track, and add a command from the row below. Drag a command to move it, or click it to set a wheel's angle and radius, or a wait in seconds. The side panel lists what needs putting right.
- **Peg the route,** above the track, fixes the route to the ground. The steps then follow every change, as set out under "Pegging".
- **Square.** Drag the corners, the landmarks, the starting point and any pegs. Here Delete removes whichever was chosen last, the command or the piece of the square. If that can't be removed, nothing is, and a second Delete removes nothing more.
- **Ranks.** Enter the members and their stride limits, change their places, and set the pace and spacing.
- **Tradition.** Enter your own words for each command, its foot, and how long its warning takes.
- **Finish** gives each marcher's last spot as measurements, and **Calling card** is what to print.

Work is kept in the browser. The last 200 changes can be undone, until the page is closed or another tab changes the parade. A drag is one change, even if it pulls a new corner out of a side, and Escape gives it up. The Parade menu saves a file, opens one, or starts over.

## Pegging

Ticking "Peg the route" moves nothing. It notes each command's *count*, the steps from the word before it or from step 0. It puts a *peg* on the spot of each command that's obeyed *on the move*, which is when the ranks gained ground on the step before it takes effect. The *spot* is where the middle of the front rank stands after that step. A wheel's is its corner, where the straights into and out of it would cross, and one of over 90° counts as 90°. Unticking forgets the pegs and counts, and leaves the steps.

- **Every change re-times the commands,** first to last. One with a peg takes the step that brings its spot nearest, or the earlier of two that tie, of those that are on its foot, have room and have it obeyed on the move. With no peg or no such step, it follows the word before by its count, or as little more as its foot and room need. If the commands then don't fit in 2,000 steps, the change is refused. One Undo takes back a change with its re-timing.
- **Adding, moving or removing commands** first works as it does unpegged, and the other commands' counts are noted afresh from that. Those before a command that was added or moved are re-timed first. It then takes the step that it would have unpegged, or the first later one that's on its foot and has room. Only then does it get its peg and its count, and the later ones are re-timed.
- **Any other command that has no peg** gets one after such an edit, if it's then obeyed on the move. If it would be so unpegged, it's re-timed toward the spot that it would have there. Its peg is planted where it lands.
- **A peg is missed** if its command is obeyed with its spot over 1.5 m away. That's a thing to put right, and a fault on the card.
- **The card** gives each peg as set out under "Measuring".

## Measuring

Everything is measured from one real corner of the square. That's the furthest north-west, which has the least sum of its distances east and south, or the more northerly of two that tie. It's marked under Square and on the card's map. Finish, and a card that has pegs, say to measure from it.

They give the distance east or west of it, and then south or north, as in "11.2 m east" and "6.9 m south". One that rounds to 0.0 is east, or south.

## Waits

A command that doesn't come on the move, as at the halt or while marking time, has a *wait*, whether or not it's obeyed. That's the time from the word before, or from step 0, to its own word, rounded down to a second. Its panel shows it under "Wait in seconds", and its line of the card gives it if it's 10 seconds or more.

- **Typing a whole number from 1 to 600** sets it, on Enter or on leaving the field. Anything else is answered with that range. The word goes on the first step by which that time has passed, and all later commands move by as many steps. If they wouldn't fit in 2,000 steps, the change is refused. One Undo takes it all back.
- **Feet and warnings come first.** If that step leaves no room for the warning, or would put this command or a later one on the wrong foot, the word goes on the next step that suits them all. So a wait can come out longer than was typed, and the field then shows that.
- **While the route is pegged,** only that command's count is noted afresh, even if it stays on its step. Every peg stays where it is, and nothing needs re-timing.
- **A wait is kept in steps,** so changing the steps a minute changes its time, and moves no command.

## The rules that it keeps

What's *proved* holds for every parade. The proofs cover how the page works out its answers, and don't rule out an error that leaves it with no answer. The controls and the display are *only tested*, under every rule below: reading what's typed, dragged or pressed, applying it to the parade, and showing, printing or sounding the answers. Nobody has listened to the drum or the voice.

**Every command falls on a whole step and on the foot set for it, with room for its warning word.**
- *Proved, of the track:* this holds however it's edited. No warning begins before step 1, or before the command ahead of it is over.
- *Proved, of each edit,* before a pegged route is re-timed:
  - A command that's added or moved goes to the nearest step that has room, and a nudge finds the next such step. A new one is refused only if no step has room.
  - Adding, moving or removing one command, or changing its wheel, leaves the others as they were.
  - Commands that move together go by pairs of steps, as far as they're asked to or have room to.
  - Unpegged, a change of rules loses no command, keeps their order, and moves none earlier, or later than it has to. It's refused only if moving commands later can't meet it.
- *Proved, of what the marshal calls:* each command has the tradition's words, and the foot that lands on its step. The card's counts reach each warning and word on its step. The voice is given each on that step, and nothing on any other.
- *Checked as it's read:* a saved parade or a file that breaks this rule is turned down.
- *Only tested:* which of two equally near steps is chosen.

**Re-timing loses no command and keeps their order, and changing a setting back restores every step.**
- *Proved, of a re-timing that isn't refused:* it changes nothing about the commands but their steps. One with no peg follows the word before by its count, or as little more as it needs.
- *Proved, of changing back:* the same settings, pegs and counts are always re-timed to the same steps.
- *Proved, of pegs and counts:* ticking the box moves nothing, and notes each count. Adding, moving or removing a command notes each count afresh, and the commands that weren't moved or removed keep their pegs.
- *Proved, of a command that's added or moved:* it takes the step that it would have unpegged, or the first later one that's on its foot and has room.
- *Only tested:* changing back to steps that didn't come from re-timing, as when the box has just been ticked or a wait has just been set.
- *Only tested:* which commands get a peg, the step that a command with a peg takes, and when a change is refused. On generated parades the steps are compared with trying every step up to 1,900.

**A peg that has just been planted is never missed.**
- *Proved:* each peg that's planted by ticking the box, or by adding, moving or removing a command, is on its command's very spot in the parade that results. Such a peg isn't found to be missed.
- *Only tested:* working out that spot, and that re-timing that parade again, as the page does, moves nothing.

**A wait that has just been set is never shorter than what was typed. Setting it changes nobody's path or finishing spot, and moves no peg.**
- *Proved, of setting a wait:* at least that many seconds pass from the word before to this one. The word goes on the first such step that leaves every command on its foot and with room, and the wait is refused only if there's none. Later commands move by as many steps, and earlier ones stay. That command's count is noted afresh, and nothing else changes, so every peg stays.
- *Proved, of the march afterward:* it has the same wheels, which begin at the same points along the route. The column ends just as far along it, turned the same way.
- *Proved, of a command's wait:* it has one just when the ranks are at the halt or marking time on the step before it takes effect. It's the time from the word before, rounded down.
- *Only tested:* that everyone comes to the very same spots on the ground, in the same order.
- *Not promised:* that it stays that long. A quicker pace, a change of rules, or moving or adding a command can shorten it.

**The ranks do what the track says.**
- *Proved:* a command that makes sense takes effect on its step, as set out under "What it decides for you". Any other is listed as not obeyed, and changes nothing. Between commands, the ranks carry on as they were. The middle of the column gains the pace on each step, or the short step, or nothing at the halt and when marking time.
- *Proved, of wheels:* each has the side, angle and radius that were set, and begins where the front rank stood. Its length is its arc, rounded up to a centimeter. Each ends before the next begins.
- *Proved, of its end:* the march lasts 16 steps from its last command, counting the one on which that takes effect, or 48 if the ranks haven't halted.
- *Only tested:* the reason that's given for not obeying.

**Marchers keep their places in the ranks through a wheel.**
- *Proved, of the spacing:* everyone stays level with their rank, at the set interval from their neighbor. The ranks keep the set distance along the middle of the column, so in a wheel the inside files close up.
- *Proved, of wheels:* each file keeps to a circle one interval from the next. To within a centimeter, the route runs down the middle of the front rank, its inside marcher walks the radius that was set, and nobody is inside that.
- *Proved, of moving together:* while the ranks march, nobody is left standing or sent backward, and otherwise nobody gains ground. A rank faces one way, and everyone follows in the very path of the one ahead.
- *Only tested:* where on the ground that puts everyone, and so the preview's figures and the measurements under Finish. On generated parades, each rank stays straight, square and evenly spaced at every step. Everyone is within a millimeter of where walking the route a centimeter at a time puts them.

**Any stride beyond a member's stated limit is flagged by name.**
- *Proved, of how a stride is measured:* on the straight it's the pace. Within a wheel it's the pace in proportion to the file's radius, rounded up to a centimeter. One that's partly in a wheel, or in several, gains or loses that share for each part.
- *Proved, of the flags:* every step on which that stride is over a member's limit is flagged under their name, and no other step is. Someone with no name goes by their place. The preview's figures are marked on just those steps.
- *Proved, of the strides that are given:* each place's longest is the longest that it takes, and a wheel's are the shortest and the longest that anyone takes in it.
- *Proved, of a swap:* one is offered whenever there's someone with whom both would be within their limits, given the longest stride of each place. It's such a person, from the nearest rank that has one.
- *Only tested:* that the measured stride is the ground that's covered. On generated parades it's never less, and at most 3 cm more. Also that making the swap clears both members, and flags nobody else.

**Measuring as Finish or the card says finds the spot, whatever the square's shape.**
- *Proved:* the corner to measure from is one of the square's own. None is further north-west, and none that ties with it is more northerly.
- *Only tested:* the figures, and the mark. On generated squares, walking them from the corner that's named leads to within 5 cm of the spot each way.

**A key or a press acts on what was chosen or pointed at, whatever has just been typed.**
- *Only tested,* by mouse and by finger. Each kind of control is pressed straight after typing, and compared with pressing Enter first. Delete is tried after each way of choosing a command or a piece.

**A parade with anything listed is never called ready.**
- *Proved, of the count that the heading and the card go by:* it includes everything that was found, of every kind. Those are long strides, commands that aren't obeyed, edges and landmarks, crowding, a column that runs into itself, a wheel that's cut short, missed pegs, and a parade that never halts. It's 0 only if the parade ends at the halt, with its front rank through every wheel, and misses no peg.
- *Proved, of pegs:* a command is found to miss its peg, once, just when it's obeyed with its spot over 1.5 m away. Working out that spot is only tested, and so is the distance that's given.
- *Proved, of wheels:* one is found to be cut short just when the parade ends at the halt with its front rank short of finishing it. The angle that it's cut short at is only tested.
- *Only tested:* finding who leaves the square, meets a landmark, is crowded or runs into another marcher. So "Ready for parade" is no proof that nobody does. On generated parades these are compared with walking the route. A graze of an edge or a landmark that's under 10 cm long can be missed, and so can one between marchers that's over before the column has gone a centimeter.

## What it decides for you

- Odd steps are the left foot's, and even steps the right's. The beat goes on at the halt.
- The word to step off falls on the first step. Any other command takes effect on the step after its word, or after its run-on steps.
- Each rank wheels on the spot where the front rank did. The middle of the column holds the pace in a wheel, and not the outside file, so the outside stretches and the inside shortens and closes up.
- If there are too few marchers to fill a rank, the column is only as wide as they are.
- A left or right turn is made at the halt, as to face a memorial. The ranks have to turn back before they step off again.
- A command that makes no sense, such as a wheel at the halt, stays on the track. It isn't obeyed, and is pointed out.
- Two marchers meet if they're ever less than 45 cm apart on the ground, between footfalls too. Only the first two who meet are listed. Two of one file who are under a meter apart along their own way don't meet: that's crowding.
- A wheel is cut short if the front rank is still in it when the parade has halted for the last time. That's listed, and the card gives the angle that was turned, rounded down. The ranks behind may finish inside a wheel.
- The track runs for 16 steps from the last command, counting the one on which it takes effect, or 48 if the ranks haven't halted. For a longer wait, add a command and type its wait or its step.
- A typed step, wait, limit, width or depth takes effect on Enter or on leaving the field. A press elsewhere enters it, and then acts on what was under the pointer, as the page showed it. So the buttons that play, wind and add go by the step that the preview was showing, and Show goes to its finding, wherever that now is. If the number moves the very thing that was pressed, a drag takes it on from there, by as far as the pointer goes.
- Typing the number that a wait already shows still sets it. That number was rounded down, so the command may move earlier. Passing through the field without typing changes nothing.
- For Delete, a command or a piece also counts as chosen when it's added or moved, when its slider is used, or while it has the focus. Leaving Square gives the key back to the commands. In a text field, it only edits the text.
- A list of marchers has semicolons for its commas if anyone that it shows goes by their place. Those who are only counted, as in "and 6 others", make no difference.
- A track with no commands is headed "No commands yet", and is never called ready. Anything wrong with the forming up is still listed.
- Unpegged, a change of rules only ever moves commands later, and changing the rule back doesn't move them back. The page says when any have moved, and Undo restores them.
- If the step that's nearest a peg is beyond step 2,000, the change is refused. The command isn't left short of its peg at the end of the track. A drag to such a place shows the route as it was.
- A command that's put back on its own step hasn't been moved, so no peg or count changes. With "Later commands move with it", all of those are pegged afresh.
- A peg is planted on the very spot, and goes onto the landmarks' half-meter grid once it's dragged or nudged. It can't be removed by itself. Lengths within a millionth of a centimeter count as equal, for a tie and for the 1.5 m.
- Clearing the commands leaves the box ticked. Pegs stay on the ground when the square is redrawn, so their measurements change if the marked corner moves, or another takes its place.
- A saved parade that can't be read isn't offered as a file. The page says so, and shows the example. After the next change, the old text is kept only under "parade.unread" in the browser's storage.
- A stride limit is from 20 to 150 cm, and a typed width or depth from 5 to 300 m. Anything else, such as a limit of 70.5, is answered with that range, and changes nothing. A blank withdraws a limit. A comma is read as a decimal mark, unless three digits follow it.
- The two preset traditions are starting points, and haven't been checked against a drill manual.
- There can be 96 marchers, 8 abreast, and 2,000 steps. With all of those and 40 wheels, each letter of a name took over a second in a test's browser, and with 500 wheels about four. Re-timing is about 1% of the work that a change takes. With 60 marchers and 30 commands over 600 steps, a built page took about 50 ms for each move of a slider, pegged or not.

## The code

In site/src, rules/ has the rules and their claims, with no vars or views. state/ has what the page remembers, and views/ has what it draws. Three files in rules/ are only for proofs: orders.stet says what it means for a march to follow its track, promises.stet joins the claims up from the plan to the marchers, and same_path.stet shows that a wait leaves the route alone. state/entries.stet holds a typed number until it's entered, so a new control that reads the plan to change it has to call `entries.enter` first.

It uses Stet's look, tabs, dialogs, popover, toasts, tooltips, shortcuts, icons, file button, undo, data_table and zoomable. These parts were left:
- **sortable** inserts a row and shifts the rest, which would move most of the ranks to another file. Members swap places instead. Commands are dragged to a step, and not into an order.
- **zoomable** isn't on the Square section, where a drag has to move a piece and not the picture.
- **data_table** isn't used for the ranks, which are laid out as they stand, or for the card, which is a numbered list to read aloud.
- **panes** would add dividers, but the side panel and the track have one right size.
