# Parade Drill Rehearsal

This page is for a parade marshal who has only one rehearsal. You place commands along a track of steps, and it marches the whole formation through them. It shows the foot that each command falls on, who is asked for too long a stride, and where everyone ends up. Then it prints your calling card.

It runs in the browser with no server, and is written in Stet. Stet's pages are experimental, and this one has been tried only in Chromium.

Start with [your first parade](#your-first-parade). The rest is for reference: [the rules](#the-rules), [what is proved](#what-is-proved-and-what-is-only-tested) and [the code](#the-code).

## Your first parade

1. Run `stet run` in this folder, with Node 22.15 or later, and open http://127.0.0.1:8080. A first visit shows an example with 15 marchers. If you've been here before, choose **Parade**, **Load the example** and **Replace**.
2. Press **Rehearse** to watch them march to the memorial. Turn on **Drum and voice** to hear it.
3. The side panel says "2 things to put right". Harold Finch and Edith Marsh are on the outside of the wheels, and stride up to 84 cm, which is over their limits. Press **Show** under Harold Finch to see his longest stride.
4. Press **Swap with Ravi Menon**, and then **Swap with Tom Price**. The panel now says "Ready for parade".
5. Open **Finish** to see where to chalk each marcher's last spot. Arthur Bell's is 11.2 m east and 8.0 m south of Corner 1.
6. Open **Calling card**, and press **Print the card**. Its first line reads "1 By the left, quick… 5 March". Count the steps from your last word, begin the warning on the first number, and give the word on the second.

To make it your own parade:

- Under **Square**, drag the corners, the landmarks, the starting point and any pegs. These are the square's *pieces*.
- Under **Ranks**, enter the members and their stride limits, change their places, and set the pace and spacing.
- Under **Tradition**, enter each command's words, its foot, and how long its warning takes. The two presets are starting points, and haven't been checked against a drill manual.
- On the track, click a step, and add a command from the row below. Drag a command to move it, or click it to set its step, its wheel's angle and radius, or its wait.
- Tick **Peg the route** to fix the route to the ground, so that the steps follow every change.

## The rules

### The track

- Every command falls on a whole step and on the foot set for it, with room for its warning. No warning begins before step 1, or before the command ahead is over.
- Odd steps are the left foot's, and even steps the right's. The beat goes on at the halt.
- A command that's added or moved goes to the nearest step that has room, and a nudge finds the next such step. A new one is refused only if no step has room. Editing or removing one command leaves the others as they were, unless the route is pegged.
- With "Later commands move with it", they all go by pairs of steps, as far as they're asked to or have room to.
- Unpegged, a change of rules keeps the commands in order, and moves one only later, by as little as it has to. It's refused only if that can't meet the rules. The page says when any have moved. Undo moves them back, but changing the rule back doesn't.
- The march lasts 16 steps from its last command, counting the one on which that takes effect, or 48 if the ranks haven't halted. To go further, add a command and type its wait or its step.
- There can be 2,000 steps, 96 marchers, 8 abreast, and 24 corners.

### The march

- The word to step off falls on the first step. Any other command takes effect on the step after its word, or after its run-on steps.
- A command that makes no sense, such as a wheel at the halt, stays on the track. It isn't obeyed, and changes nothing.
- The middle of the column gains the pace on each step, or the short step, or nothing at the halt and when marking time. It does so in a wheel too, so the outside stretches, and the inside shortens and closes up.
- Each rank wheels on the spot where the front rank did.
- If there are too few marchers to fill a rank, the column is only as wide as they are.
- A left or right turn is made at the halt. The ranks have to turn back before they step off again.

### Things to put right

A parade is ready only if none of these is listed.

- **A stride is over a member's limit.** They're flagged by name, or by their place if they have none. A swap is offered whenever someone could change places with them and leave both within their limits. That person comes from the nearest rank that has one.
- **A command isn't obeyed,** or **the parade never halts.**
- **Someone leaves the square, or meets a landmark.**
- **The column is crowded, or runs into itself.** Two marchers meet if they're ever less than 45 cm apart, between footfalls too, and only the first two are listed. If they're of one file, and under a meter apart along their own way, that's crowding instead.
- **A wheel is cut short,** because the front rank is still in it when the parade has halted for the last time. The card gives the angle that was turned, rounded down. The ranks behind may finish inside a wheel.
- **A peg is missed,** because its command is obeyed with its spot over 1.5 m away. The card gives that as a fault too.

A track with no commands is headed "No commands yet", and is never ready. Anything wrong with the forming up is still listed.

A list of marchers has semicolons for its commas if anyone that it shows goes by their place. Those who are only counted, as in "and 6 others", make no difference.

### Pegging

A command comes *on the move* if the ranks gained ground on the step before it takes effect. Its *spot* is where the middle of the front rank stands after that step. A wheel's spot is its corner, where the straights into and out of it would cross, and one of over 90° counts as 90°. A command's *count* is the steps from the word before it, or from step 0.

- **Ticking "Peg the route"** moves nothing. It notes every count, and plants a *peg* on the very spot of each command that's obeyed on the move. Unticking forgets the pegs and counts, and leaves the steps. Clearing the commands leaves the box ticked.
- **Every change re-times the commands,** first to last. One with a peg takes the step that brings its spot nearest, or the earlier of two that tie, of those that are on its foot, have room and have it obeyed on the move. With no peg or no such step, it follows the word before by its count, or as little more as its foot and room need.
- **A change is refused** if a count, or the step nearest a peg, would take a command beyond step 2,000. A drag to such a place shows the route as it was.
- **Adding, moving or removing commands** first works as it does unpegged, and the other commands' counts are noted afresh from that. Those before an added or moved command are re-timed first. It then takes the step that it would have unpegged, or the first later one that's on its foot and has room. Only then does it get its peg and its count, and the later ones are re-timed. Commands that move together are all pegged afresh. Putting a command back on its own step changes no peg or count.
- **Any other command that has no peg** gets one after such an edit, if it's then obeyed on the move. If it would be so unpegged, it's re-timed toward the spot that it would have there. Its peg is planted where it lands.
- **A peg** goes onto the landmarks' half-meter grid once it's dragged or nudged. It can't be removed by itself, and stays on the ground when the square is redrawn.

Lengths within a millionth of a centimeter count as equal, for a tie and for a miss.

### Waits

A command that doesn't come on the move has a *wait*, whether or not it's obeyed. That's the time from the word before, or from step 0, to its own word, rounded down to a second. Its panel shows it under "Wait in seconds", and the card gives it if it's 10 seconds or more.

- **Setting a wait** puts the word on the first step by which that time has passed, and moves all later commands by as many steps. If they wouldn't fit in 2,000 steps, it's refused. It changes nobody's path or finishing spot.
- **Feet and warnings come first.** If that step leaves no room for the warning, or puts any command on the wrong foot, the word goes on the next step that suits them all. The field then shows the longer wait.
- **On a pegged route,** every peg stays, and only that command's count is noted afresh, even if it keeps its step.
- **A wait is kept in steps,** so changing the steps a minute changes its time, and moves no command. A change of rules, or moving or adding a command, can shorten it too.

### Measuring

Finishing spots and pegs are measured from the square's furthest north-west corner. That's the one with the least sum of its distances east and south, or the more northerly of two that tie, so redrawing the square can change the measurements. It's marked under Square and on the card's map. Finish, and a card that has pegs, say to measure from it.

They give the distance east or west, and then south or north. One that rounds to 0.0 m is east, or south.

### Typing a number

- A typed step, wait, limit, width or depth takes effect on Enter or on leaving the field. A press elsewhere enters it, and then acts on what was under the pointer, as the page showed it. So the buttons that play, wind and add go by the step that the preview was showing, and Show goes to its finding, wherever that now is. If the number moves the very thing that was pressed, a drag takes it on from there, by as far as the pointer goes.
- A wait is a whole number from 1 to 600 seconds, a stride limit is a whole number from 20 to 150 cm, and a width or depth is from 5 to 300 m. Anything else is answered with that range, and changes nothing, except that a blank withdraws a limit. In these fields a comma is read as a decimal mark, unless three digits follow it.
- Typing the number that a wait already shows still sets it. That number was rounded down, so the command may move earlier. Passing through the field without typing changes nothing.

### Delete

Under Square, Delete removes whichever was chosen last, the command or the piece of the square. If that can't be removed, nothing is, and a second Delete removes nothing more.

For Delete, a command or a piece also counts as chosen when it's added or moved, when its slider is used, or while it has the focus. Leaving Square gives the key back to the commands. In a text field, it only edits the text.

### Saving and undoing

- Work is kept in the browser. The Parade menu saves a file, opens one, or starts over.
- The last 200 changes can be undone, until the page is closed or another tab changes the parade. One Undo takes back a change with every command that it moved.
- A drag is one change, even if it pulls a new corner out of a side, and Escape gives it up.
- If a saved parade can't be read, the page says so and shows the example. It isn't offered as a file. After the next change, the old text is kept only under "parade.unread" in the browser's storage.

## What is proved, and what is only tested

What's *proved* holds for every parade. The proofs cover how the page works out its answers, and don't rule out an error that leaves it with no answer.

**The controls and the display** are only tested. That covers reading what's typed, dragged or pressed, applying it to the parade, and showing, printing or sounding the answers. Each kind of control is pressed straight after typing, by mouse and by finger, and compared with pressing Enter first. Delete is tried after each way of choosing. Nobody has listened to the drum or the voice.

**The track**
- It's proved that every command is on its foot and has room, however the track is edited. A saved parade or a file is checked for that as it's read, and turned down if it fails.
- It's proved that each edit and change of rules does what "The track" says, before any re-timing.
- It's proved that each command has the tradition's words, and the foot that lands on its step. The card's counts reach each warning and word on its step, and the voice is given each on that step and no other.
- Which of two equally near steps is chosen is only tested.

**The march**
- It's proved that a command which makes sense takes effect on its step, and that any other is listed and changes nothing. The ranks carry on between commands, and the ground that they gain and the march's length follow the rules.
- It's proved that each wheel has the side, angle and radius that were set, begins where the front rank stood, and ends before the next begins. Its length is its arc, rounded up to a centimeter.
- The reason that's given for not obeying is only tested.

**Places in the ranks**
- It's proved that everyone stays level with their rank, at the set interval from their neighbor, and that the ranks keep the set distance along the middle of the column. A rank faces one way, and everyone follows in the very path of the one ahead. While the ranks march, nobody is left standing or sent backward, and otherwise nobody gains ground.
- It's proved that in a wheel each file keeps to a circle one interval from the next. To within a centimeter, the route runs down the middle of the front rank, its inside marcher walks the set radius, and nobody is inside that.
- Where on the ground that puts everyone, in the preview and under Finish, is only tested. On generated parades, each rank stays straight, square and evenly spaced, and everyone is within a millimeter of where walking the route puts them.

**Strides**
- It's proved that a stride is the pace on the straight, and in proportion to the file's radius in a wheel, rounded up to a centimeter. One that's partly in a wheel, or in several, gains or loses that share for each part.
- It's proved that a member is flagged, and marked in the preview, on just the steps that are over their limit. The longest stride given for each place is right, and so are a wheel's shortest and longest. Swaps are offered as the rule says, going by each place's longest stride.
- It's only tested that this stride is the ground that's covered. On generated parades it's never less, and at most 3 cm more. That a swap clears both members and flags nobody else is also only tested.

**Readiness**
- It's proved that the count which the heading and the card go by includes everything that was found. It's 0 only if the parade ends at the halt, with its front rank through every wheel, and misses no peg.
- It's proved that a wheel is found to be cut short, and a peg to be missed, just when the rules say. Each miss is listed once. The angle and the distance that are given are only tested.
- Finding who leaves the square, meets a landmark, is crowded or meets another marcher is only tested, against walking generated routes. So "Ready for parade" is no proof that nobody does. A graze of an edge or a landmark that's under 10 cm long can be missed, and so can one between marchers that's over before the column has gone a centimeter.

**Pegging**
- It's proved that a re-timing which isn't refused changes nothing about the commands but their steps. One with no peg, and one that's added or moved, take the steps that the rules give. The same settings, pegs and counts always give the same steps, so changing a setting back restores them.
- It's proved that ticking the box moves nothing, that it and each edit note every count, and that commands which weren't moved or removed keep their pegs. A peg that has just been planted is on its command's very spot, and isn't missed.
- Working out a spot, which commands get a peg, the step that one with a peg takes, and when a change is refused are only tested. On generated parades the steps are compared with trying every step up to 1,900.
- It's also only tested that re-timing moves nothing straight after an edit, and that changing back restores steps which didn't come from re-timing, as after ticking the box or setting a wait.

**Waits**
- It's proved which commands have a wait, and how long it is. A wait that has just been set is never shorter than what was typed, and is refused only if no step will do. It changes the steps and the count that the rules say, and nothing else.
- It's proved that the march then has the same wheels at the same points of the route, and ends just as far along it, turned the same way.
- It's only tested that everyone comes to the very same spots on the ground, in the same order.

**Measuring**
- It's proved that the corner to measure from is the one that the rule gives.
- The figures and the mark are only tested. On generated squares, following them leads to within 5 cm of the spot each way.

## The code

    stet run --watch    # serves the page, and reloads it after each edit
    stet test           # runs the tests, many of which need Chromium
    stet prove          # proves the claims
    stet release        # writes the site to site/dist

In site/src, rules/ has the rules and their claims, state/ has what the page remembers, and views/ has what it draws. page.tests has the helpers that the page's tests share. Three files in rules/ are only for proofs: orders.stet says what it means for a march to follow its track, promises.stet joins the claims up from the plan to the marchers, and same_path.stet shows that a wait leaves the route alone.

With 60 marchers and 30 commands over 600 steps, a built page took about 50 ms for each move of a slider, pegged or not. With 96 marchers, 2,000 steps and 40 wheels, each letter of a name took over a second in a test's browser, and with 500 wheels about four. Re-timing is about 1% of that work.

The page uses Stet's look, tabs, dialogs, popover, toasts, tooltips, shortcuts, icons, file button, undo, data_table and zoomable. These parts were left:
- **sortable** inserts a row and shifts the rest, which would move most of the ranks to another file. Members swap places instead. Commands are dragged to a step, and not into an order.
- **zoomable** isn't on the Square section, where a drag has to move a piece and not the picture.
- **data_table** isn't used for the ranks, which are laid out as they stand, or for the card, which is a numbered list to read aloud.
- **panes** would add dividers, but the side panel and the track have one right size.
