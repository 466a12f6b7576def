# Riding the Bent Light

This is a game in a web page, about why a straw looks broken in a glass. You are a glint of light on that straw, and you have to reach the eye of someone across a cafe table. You can hardly steer, so you get there by choosing your angle into water, ice, syrup, glass, crystal and diamond. When you arrive, the page draws where the straw seems to be, which is sometimes on the ceiling. There are eight tables with three stars each, and one more that you lay yourself and can share.

## Start it, and win a table

You need Stet, whose pages are experimental, and Node 22.15 or later. Run this in the project's folder:

    stet run --watch

1. Open http://127.0.0.1:8080. A first visit starts at Tap Water, with the aim at 75.0°. That points straight at the eye, and misses, because the glass bends the light.
2. Press the right arrow key ten times, so that the aim reads 80.0°.
3. Press Launch, and leave the glint alone for 4.5 seconds.

The page then says:

> Seen! The straw seems to be in the water, 1.6 cm from where it is.

You have 2 of 24 stars, one for reaching the eye and one for not steering. Press Next table to go on, or `?` to see the keys.

## What is proved, and what is only tested

Stet proves these rules for every input. [The small print](#the-small-print) says just how far each proof goes.

- The angle and the two materials alone decide whether light bends through a boundary or reflects, and they do so by Snell's law.
- Light is slower in the optically denser material.
- Each straight move that ends at a boundary records it once, and the replay's rows are that record, in order.
- The straw seems to be somewhere just when the eye is reached, and that's straight back along the way that the light arrived.
- A frame of steering asks for at most 3° a second, and a glint is trapped exactly at its tenth reflection without reaching the air.
- A ride that's taken up again keeps the boundaries and recorded turns from before that moment, and none from after it.
- Only reaching the eye wins stars, and a way with a turn in it never wins the one for not steering.
- A table that you lay is within the limits on its eye, its number of pieces, their sizes and the room, and its link gives back exactly that table. Its count and its hint come from a trial ride at each aim.
- With the sound off, no note is sent to the speaker.

The geometry that feeds those rules is only tested, such as where a ray crosses a surface and which material is beyond it. So is everything that the page draws, saves and does with your keys and fingers, apart from that rule on sound.

    stet prove              # proves the claims
    stet test --scripts     # runs the tests, which need Chromium
    stet release            # does both, and writes the site to site/dist

## Known limits

- An arrow key that's pressed during the replay, and held through Ride from here, doesn't steer until it's pressed again.
- Text that isn't a number, such as "1e", gets a separate notice with a Dismiss button, unlike the other refusals.
- The game has been tried only in Chromium, and on no real phone.

## The rules in full

### Light

- At every boundary, the angle and the two materials alone decide whether the glint bends through or reflects. It never splits, as real light does. It's always slower in the optically denser material.
- Where things overlap, the later one fills the space. Faces that touch are one boundary, or none if they're of one material.
- Anything opaque, such as the menu, wood, the table or a wall, ends the ride, whatever overlaps it. It isn't a boundary, and nor is a face that touches it.
- The straw, the scenery and trimmings such as a cup's handle or a cat's ears don't get in the way. Glassware stands on a film of air.
- A glint that reflects ten times without getting out into the air is trapped, and its ride ends, even if it would have got out later. From the first such reflection, a corner of the picture counts them, for the moment on show.

### Playing

- **Aim** by dragging on the picture, or with the slider or the arrow keys. The dots show the first part of the way, and the loupe shows what the next boundary will do.
- **Launch** and pause with the main button, or with Space, whichever button was last clicked or tapped. Space presses another button only if you've reached that with Tab, or in a dialog, or once the ride has ended.
- **Steer** by holding an arrow key or a steering button, or by pressing where you want to go. You turn at most 3° a second, and each frame's turn is made as it begins. With several fingers down, the latest on the picture leads, or else the latest on a button. Every button takes a tap while another finger is down, and that finger goes on steering.
- **Ask for a hint** with H, whenever no dialog is open and you aren't arranging, or with its button while aiming or after a miss or a trap. It shows at once, and the ride stays as it is. Launching or taking a ride up puts it away until you aim again.
- **Replay** a finished ride with its slider, or pick a boundary from the list, which has each one once and in order.
- **Stars** are kept in the browser, and none is ever taken back.

The view follows the glint, unless the device asks for less motion. With the sound off, no note plays.

### Where the straw seems to be

It seems to lie straight back along the way that the light arrived. Its distance is the length of the path, with each stretch divided by its material's index, but no further than the edge of the room. That's the textbook's apparent depth, which ignores how a curved surface focuses. If something opaque is at that place, the straw is said to be in whatever clear material is there, or in mid-air.

The straw's wet part fades, and is drawn boldly at that place. It may lie on the table, the ceiling or a wall, but is cut short where it would run into one. Its label points to it from a nearby spot that's clear of it, the trail, the line of sight, the guest's face and their remark. Both are inside the picture once the view has pulled back.

### Taking a ride up

**Ride from here**, or G, takes a finished ride up again at the moment that its replay shows, if that's before the end and no dialog is open. It waits there, paused, and the try that you gave up becomes one of the three old trails. Aim again still goes back to the straw, with the aim that you launched at.

The ride is still one way from the straw. It keeps the time, the boundaries, the reflections toward being trapped and the steering from before that moment, and nothing from after it. So the star for not steering goes only to a way with no steering in it, and a ride that was never steered ends as it did before if it's left alone.

A boundary at that very moment has been met, but a turn that began then is dropped, so at 0 s nothing has been steered. Partway through a frame, the ride keeps and counts all of that frame's turn, and can't turn again until the frame has passed. So taking it up over and over is no way to turn faster.

### My Table

It's the last card under Tables, and starts as Tap Water. It's kept in the browser, apart from the stars, and starts afresh if it's damaged.

A laid table has no stars. It says how many of the 720 aims reach the eye unsteered within a minute, or "Counting…" until it knows that for the table on show. Its hint gives ten degrees that hold such an aim, or says that there's none. A real ride isn't held to that minute, and can go to and fro for longer if it keeps getting out into the air.

Exactly along a face or into a corner, the glint goes as it would from a hair further up the straw. That's where it sets off on a laid table, by about a two-thousandth of a millimeter. So a level glint passes over a top face, runs inside a bottom one, and meets the upper face of a corner.

- **Arrange** puts away the ride, the old trails and the hint, and **Done** returns to aiming. In between, nothing aims or launches, and Space and the arrow keys belong to whichever control has the focus.
- **Choose** water or syrup, and an eye from 9 to 19 cm up. **Add** up to eight balls, blocks and prisms, of any material or of wood, from 2 to 12 cm in size. A prism's center is equally far from its three corners.
- **A piece** lies between the left wall and 48 cm across, and between the table and the ceiling, and may touch those. It stays 0.5 cm from where the glint starts. Lengths go by half centimeters and turns by whole degrees, and a turn of -10° is kept as 350°.
- **Drag** a piece, which is one change, made when you let go. Or pick it from the list and **type** its numbers. A number takes effect on what it was typed for, at Enter or when you leave its field in any way, and before whatever you left it for.
- **A change that breaks a limit** is refused with the reason. Nothing is rounded, and the piece stays as it was. The press that led to it still does its job, and the reason stays until your next press or key. It's above the fields, or at the foot of the window if those have gone, are scrolled away or are behind a dialog. Only reloading or closing the page loses it.
- **Undo** takes back each change since the page was loaded, including **Clear** and **Keep**. If another tab changes My Table, this one follows, puts away any ride on it, and has nothing left to undo.
- **Share** shows a link that holds the whole table, and copies it if it may. The link opens **A Shared Table**, which leaves My Table alone until you press **Keep**. When Keep is the main button, its warning is just under it. A link that's cut short, unreadable or beyond a limit gets "That link isn't a table." Leaving a shared table takes its link out of the address.

### Small windows

In any window from 320 by 553, or 667 by 375, opening a link or choosing a table brings the whole picture and the main button into view, and they stay there through the ride. Arrange brings the picture into view, and a refused link its message. In a window that's under 553 pixels high and at least 528 wide, the controls go beside the picture.

On a phone the loupe comes before the goals, so that it's in view while you aim, and the list of boundaries keeps up without scrolling the page. The replay's slider stays still as Ride from here comes and goes. Each row of the list is given in full, on two lines if need be, from 320 pixels wide, or from 390 with a 20-pixel font.

## The small print

No proof says anything of code that panics or never ends. Here a *flight* is one straight move of the glint, to a surface or to the end of a frame, and the *log* is a ride's record of its boundaries. A *unit* is half a millimeter on the table.

**Bending.** It's proved that light reflects exactly when Snell's law has no answer. So it never does head on or going into something denser, and if one approach reflects, every shallower one does. Each logged boundary has that outcome, and the glint leaves it as in a mirror or at Snell's angle, to within 1e-9. That it's given the right angle is only tested: the proof takes the heading and the way that the surface faces on trust, as vectors of length 1.

**Speed.** It's proved that each flight moves the glint along its heading by its material's speed times the time taken. A ride takes just the time that it's given, unless it ends sooner, and with nothing in the way it flies for all of that. These proofs allow 0.00001 of a unit for rounding, and stop at rides of an hour. It's only tested that the heading keeps its length, that the flights add up along a trail, and that the page gives the ride each frame's true time.

**The replay.** It's proved that a flight stops at the nearest surface within reach, and adds one entry to the log just if the material changes there. It passes over a clear face only if that touches the opaque thing ahead, to within 0.000001 of a unit, or is hidden by a later body that the glint is in. It never gets past anything opaque. Moving on never changes an entry. The entries are in order of time, each starts in the material that the glint was left in, and each has a row with its number, materials, outcome and angles. It's only tested that a ride is made of nothing but such flights. The tests walk along the trails of all 720 aims at the eight tables, of steered rides and of rides on generated tables, to see that no boundary was missed or made up. Showing the rows, in full, and picking one are only tested too.

**The straw.** It's proved to be at its apparent depth or at the edge of the room, whichever is nearer. Working out that depth, its lean, its wet part and its label is only tested, at all 720 aims of the eight tables and at generated ones.

**Steering and traps.** It's proved that only steering turns the glint between boundaries, that all of it is counted, and that the count toward being trapped never passes ten. Turning a heading by an angle is only tested. So are the count that the page shows, and that a tumbler really can trap a glint.

**Taking a ride up.** It's proved that the ride has the same launch, is under way at that very time, and has the heading and the steering that were last recorded. It's only tested that each turn is recorded at the moment when it was made, and that the glint is where the replay showed it, as if flown again from the straw. So are a turn at that very moment, that it's no way to turn faster, and that an unsteered ride ends as before.

**Stars.** It's proved that an unsteered ride to the eye wins the third star, and that saving a star loses no other. Each table's second star and its hints are only tested, as is the fact that every star can be won.

**Laid tables.** It's proved that no code can make a table with more than eight pieces, an eye out of range or a piece that fails its check, and that any other table can be made. A piece that passes is from 2 to 12 cm, doesn't hold the glint's start, and has its outline within the room and 48 cm across, give or take rounding. The clear pieces come after the tumbler in the order that they were added, and no wood is left out. A piece's outline, its distance from the glint's start, and that no allowed piece is refused are only tested, against a separate model. So are the rule for faces and corners, that a link that's cut short is refused, and that what's saved comes back.

**The count.** It's proved that just the aims that pass their trial are counted, once each, and that there's a hint just when there's such an aim, which its ten degrees hold. It's only tested, at 60 generated tables, that an aim passes just when a real ride gets there within a minute. So is the fact that the page never shows another table's count.

**The page.** Which notes are played is only tested, by listening in the speaker's place, so no test hears the browser. Small windows and fingers are tested on Chromium's emulated phone.

**Some things are checked as the page runs,** where the prover can't rule out a failure. A saved table is within the limits, a sine is from 0 to 1, steering is from -1 to 1, and a frame's time isn't negative. The replay asks for no more of the log than there is, and a ride is taken up between its launch and its end. A ray has something to end on, a picked or dragged piece is on the table, and the label has a clear spot.

## The code

It's in site/src.

| What | Where |
|-|-|
| Geometry and light | vector, shape, optics, scene |
| A ride, and what comes of it | ride, logbook, forecast, replay, illusion, wet_part, callout, stars, hints |
| The tables | seats, levels, layouts, tableware |
| The rules for a laid table | laying/ |
| Other plain functions | camera, frames, words |
| Proofs about rounding, which never run | snell, rounding |
| The state of play | game, playback, viewpoint, tally |
| Arranging and sharing My Table | my_table, picking, dragging, typing, refusals, sharing |
| Keys, fingers and what they ask for | keyboard, fingers, pilot, commands, dialogs, framing |
| Sound | chimes, speaker |
| The page | app, panels/ and the drawings in picture/. app.css explains the layouts. |

The first six rows have no vars or views. A file's tests are beside it, and helpers/ has what they share. Four files of tests stand alone: taking_up and riding_on take a ride up by the rules and on the page, laying/trails rides generated tables, and windows measures the layouts. The script test/large_font.mjs, at the project's top, reads the replay in a larger font.

Of Stet's own parts it uses the look, icons, dialogs, tooltips, shortcuts, extra/undo, and extra/data_table for the replay. It leaves out four that might have fitted. Tabs would take the arrow keys, which aim and steer, so tables are chosen in a dialog. extra/zoomable would take drags and the arrow keys too, and here the camera moves by itself. Toasts would repeat the caption, and can't be put away by the next press, as a refusal is. extra/sortable puts rows in order, but pieces are dragged about a picture and keep the order that they came in.
