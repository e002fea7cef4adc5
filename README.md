# Parade Drill Rehearsal

A marching timeline for a marshal who has one rehearsal. He places commands along a track of steps, and the page marches the whole formation through them. It shows the foot that each command falls on, who is asked for too long a stride, and where everyone ends up. Then it prints his calling card.

It's a web page with no server, written in Stet. Stet's pages are experimental, and this one has been tried only in Chromium.

    stet run --watch    # serves it at http://127.0.0.1:8080, with Node 22.15 or later
    stet test           # runs the tests, many of which need Chromium
    stet prove          # proves the claims
    stet release        # writes the site to site/dist

## Using it

It opens on an example, in which two members are asked for too much.

- **Rehearsal.** Press Rehearse to watch, with a drum and a voice if you like. Click a step on the track, and add a command from the row below. Drag a command to move it, or click it to set a wheel's angle and radius. The side panel lists what needs putting right.
- **Square.** Drag the corners, the landmarks and the starting point.
- **Ranks.** Enter the members and their stride limits, change their places, and set the pace and spacing.
- **Tradition.** Enter your own words for each command, its foot, and how long its warning takes.
- **Finish** gives each marcher's last spot as measurements, and **Calling card** is what to print.

Work is kept in the browser, and changes can be undone until the page is closed. The Parade menu saves a file, opens one, or starts over.

## The rules that it keeps

**Every command falls on a whole step and on the foot set for it, with room for its warning word.**
- *Proved:* this holds for every track, however it's edited. No warning begins before step 1, or before the command ahead of it is over. A new command goes to the nearest step that has room, and is refused only if none has. A change of rules loses no command and keeps their order. The list that the track and the card are drawn from has the same steps and feet.
- *Checked as it's read:* a saved parade or a file that breaks this rule is turned down.
- *Only tested:* dragging, and what the track, the caption and the card show.

**Marchers keep their places in the ranks through a wheel.**
- *Proved:* measured along the route and across it, everyone stays level with their rank, at the set interval and the set distance behind the rank ahead. The center of a wheel is always outside the column.
- *Only tested:* bending that route onto the ground, which takes sines and cosines. On generated parades, each rank stays straight, square and evenly spaced at every step.

**Any stride beyond a member's stated limit is flagged by name.**
- *Proved:* every step on which a member's measured stride is over their limit is flagged for that member, and no other step is. Within one wheel, a file's distance is in proportion to its radius, rounded up to a centimeter. A swap that's offered keeps both members within their limits, given the longest stride of each place.
- *Only tested:* that the measured stride is the ground that's covered. On generated parades it's never less, and at most 3 cm more. So is the way that names and flags are shown.

The proofs are about calls that return, and don't rule out a panic. How the ranks respond to each command, the warnings about edges, landmarks and crowding, and the finishing measurements are only tested. The tests check when each word is due, but nobody has listened to the drum or the voice.

## What it decides for you

- Odd steps are the left foot's, and even steps the right's. The beat goes on at the halt.
- The word to step off falls on the first step. Any other command takes effect on the step after its word, or after its run-on steps.
- Each rank wheels on the spot where the front rank did. The middle of the column holds the pace, so the outside stretches and the inside shortens and closes up. A tradition in which the outside file holds the pace isn't modeled.
- A left or right turn is made at the halt, as to face a memorial. The ranks have to turn back before they step off again.
- A command that makes no sense, such as a wheel at the halt, stays on the track. It isn't obeyed, and is pointed out.
- The two preset traditions are starting points, and haven't been checked against a drill manual.
- There can be 96 marchers, 8 abreast, and 2,000 steps. With all of those and 39 wheels, an edit took about half a second.

## The code

In site/src, rules/ has the rules and their claims, with no vars or views. state/ has what the page remembers, and views/ has what it draws.

It uses Stet's look, tabs, dialogs, popover, toasts, tooltips, shortcuts, icons, file button, undo, data_table and zoomable. These parts were left:
- **sortable** inserts a row and shifts the rest, which would move most of the ranks to another file. Members swap places instead. Commands are dragged to a step, and not into an order.
- **zoomable** isn't on the Square section, where a drag has to move a piece and not the picture.
- **data_table** isn't used for the ranks, which are laid out as they stand, or for the card, which is a numbered list to read aloud.
- **panes** would add dividers, but the side panel and the track have one right size.
