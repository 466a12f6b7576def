# Riding the Bent Light

A game in a web page. You are a glint of light on a drinking straw, and you have to reach the eye of someone across a cafe table. You can hardly steer, so you get there by choosing your angle into water, ice, syrup, glass, crystal and diamond. When you arrive, the page draws where the straw seems to be, which is sometimes on the ceiling. There are eight tables, with three stars at each, and one more that you lay yourself and can share.

It's written in Stet, whose pages are experimental. It needs Node 22.15 or later, and its tests need Chromium, the only browser that it has been tried in.

    stet run --watch    # serves it at http://127.0.0.1:8080
    stet prove          # proves the claims
    stet test           # runs the tests, and with --scripts one in a larger font
    stet release        # writes the site to site/dist

## Playing

- **Aim** by dragging on the picture, or with the slider or the arrow keys. The dots show the first part of the way, and the loupe shows what the next boundary will do.
- **Launch** and pause with Space or the main button. Space does that whichever button was last clicked or tapped. It presses another button only if you've reached that with Tab, or in a dialog, or once the ride has ended.
- **Steer** by holding an arrow key or a steering button, or by pressing where you want to go. You turn at most 3° a second. With several fingers down, the latest on the picture leads, or else the latest on a button. Every button takes a tap while another finger is down, and that finger goes on steering.
- **Ask for a hint** with H, whenever no dialog is open and you aren't arranging, or with its button while aiming or after a miss or a trap. It shows at once, and the ride stays as it is. A launch puts it away until you aim again.
- **Replay** a finished ride with its slider, or pick a boundary from the list. Each row is given in full, on two lines if need be, from 320 pixels wide, or from 390 with a 20-pixel font. `?` shows the other keys.
- **Ride from here**, or G, takes a finished ride up again at the moment that its replay shows, if that's before the end and no dialog is open. It waits there, paused. The try that you gave up becomes one of the three old trails, and a hint is put away. Aim again still goes back to the straw, with the aim that you launched at.

A ride that's taken up is one way from the straw. It keeps the time, the boundaries, the reflections toward being trapped and the steering from before that moment, and nothing from after it. So the star for not steering goes only to a way with no steering in it, and a ride that was never steered ends as it did before if it's left alone. No star is ever taken back.

Once the glint has reflected since it was last in the air, a corner of the picture counts those reflections toward the 10 that trap it. In the replay, that's the count at the moment shown.

When the eye is reached, the straw looks broken. Its wet part fades, and is drawn boldly where it seems to be. That piece may lie on the table, the ceiling or a wall, but is cut short where it would run into one. Its label points to it from a nearby spot that's clear of the trail, the line of sight, the piece, the guest's face and their remark.

In any window from 320 by 553, or 667 by 375, opening a link or choosing a table brings the whole picture and the main button into view, and they stay there through the ride. Arrange brings the picture into view, and a refused link its message. In a window under 553 pixels high, the controls go beside the picture. When Keep is the main button, its warning is just under it.

On a phone the loupe comes before the goals, so that it's in view while you aim, and the list of boundaries keeps up without scrolling the page. With the sound off, no note plays. Stars are kept in the browser.

## My Table

It's the last card under Tables, and starts as Tap Water. It has no stars. In their place it says how many of the 720 aims reach the eye unsteered within a minute, or "Counting…" until it knows that for the table on show. Hint gives ten degrees that hold such an aim, or says that there's none.

- **Arrange** puts away the ride, the old trails and the hint, and **Done** returns to aiming. In between, nothing aims or launches, and Space and the arrow keys belong to whichever control has the focus.
- **Choose** water or syrup, and an eye from 9 to 19 cm up. **Add** up to eight balls, blocks and prisms, of any material or of wood, from 2 to 12 cm in size. Drag one, or pick it from the list and type its numbers. A prism's center is equally far from its three corners.
- **The limits.** A piece lies between the left wall and 48 cm across, and between the table and the ceiling, and may touch those. It stays 0.5 cm from where the glint starts. Lengths go by half centimeters and turns by whole degrees. Anything else is refused with the reason, and isn't rounded. A turn of -10° is kept as 350°.
- **A typed number** takes effect at Enter, or when you leave its field in any way, and before whatever you left it for.
- **A refusal's reason** stays until your next press or key, and the press that led to it still does its job. It's above the fields, or at the foot of the window if those have gone, are scrolled away or are behind a dialog. Only reloading or closing the page loses it.
- **A drag** is one change, made when you let go. Let go where the piece isn't allowed, and it stays where it was.
- **Undo** takes back each change since the page was loaded, including **Clear** and **Keep**. If another tab changes My Table, this one follows, puts away any ride on it, and has nothing left to undo.
- **Share** shows a link that holds the whole table, and copies it if it may. The link opens **A Shared Table**, which leaves My Table alone until you press **Keep**. A link that's cut short, unreadable or beyond a limit gets "That link isn't a table." Leaving a shared table takes its link out of the address.

My Table is kept in the browser, apart from the stars, and starts afresh if it's damaged.

Where pieces overlap, the later one fills the space, but wood always stops the glint. Faces that touch are one boundary, or none if they're of one material. A face that touches wood, the table or the wall is no boundary, and the ride ends there.

**Exactly along a face or into a corner, the glint goes as it would from a hair further up the straw.** That's where it sets off on a laid table, by about a two-thousandth of a millimeter. So a level glint passes over a top face, runs inside a bottom one, and meets the upper face of a corner.

## The rules, and how they're kept

The proofs cover the game's rules, and say nothing of code that panics or never ends. Apart from the one on sound, none says what the page does with the rules, draws or saves, so tests read that back.

Below, a *flight* is one straight move of the glint, to a surface or to the end of a frame. The *log* is a ride's record of the boundaries that it met. A *unit* is half a millimeter on the table.

**At every boundary, the angle and the two materials alone decide whether the light bends through or reflects.**
- Proved: the function that decides is given nothing else. It reflects exactly when Snell's law has no answer. It never reflects light that comes head on or is entering something denser, and if one approach reflects, so does every shallower one. Every logged boundary has that function's outcome. The glint stays on its own side and leaves as in a mirror, or else crosses at the angle that Snell's law gives, to within 1e-9.
- Only tested: that it's given the right angle. The proof takes the glint's heading and the way that the surface faces on trust, as vectors of length 1.

**Light always travels slower in the optically denser material.**
- Proved: of any two materials, the one with the higher index has the lower speed. Each flight moves the glint along its heading by its material's speed times the time taken. A ride takes just the time that it's given, unless it ends sooner, and with nothing in the way it uses all of that to fly.
- Those proofs allow 0.00001 of a unit for rounding, and stop at rides of an hour.
- Only tested: that the heading keeps its length, that the flights add up along a whole trail, and that the page gives the ride each frame's true time. The glint is timed on the page in all seven materials, in the ride and in the replay.

**The replay lists every boundary met, once each and in order.**
- Proved: a flight stops at the next surface within reach. If the material beyond is different it adds exactly one entry to the log, with that place and time, and otherwise it adds none. Moving on never changes or removes an entry, and taking a ride up removes just those from after that moment. Entries are in order of time. The first starts in the material round the straw, and each other in the one that the entry before left the glint in. The replay's rows are one for each entry, in the same order, with its number, materials, outcome and both angles.
- Also proved: the next surface is the nearest one ahead, of the room or of something on the table. A clear face is passed over only if it touches the opaque thing ahead, to within 0.000001 of a unit, or if the glint is inside something that was added later. An opaque surface ends the ride, and crossing a boundary never takes the glint past one.
- Only tested: where a ray crosses one side or one circle, which material a point is in, and that a ride is made of nothing but such flights, or the first part of one where it was taken up. The tests ride all 720 aims at the eight tables, generated rides that steer, and rides on generated laid tables, half of which have faces and corners in a level glint's way. They walk along each trail, a few units at a time, to see that no boundary was missed or made up, and nothing opaque was passed through.
- Only tested: that the page shows those rows. They're read back at the eight tables, for the longest unsteered ride there, which has 24, and at a few laid tables. Picking a row, to go to its moment, is only tested too. So is that no row is cut off, which is tried at generated tables and widths, and with a 20-pixel font.

**On reaching the eye, the page draws where the straw would seem to be.**
- Proved: there's such a place just when the eye is reached. It's straight back along the heading that the glint arrived on, at its apparent depth or at the edge of the room, whichever is nearer.
- Only tested: working out that depth, the straw's lean, cutting its wet part to fit the room, and drawing that and the line of sight.
- Only tested: that the piece and its label are inside the picture once the view has pulled back, and that the label hides none of the result. The tests try all 720 aims at the eight tables, unsteered and steered hard each way, and at 40 generated ones.

**Steering is feeble, and shallow approaches can trap the glint.**
- Proved: between boundaries, the heading changes only by steering. Each frame asks for a turn of at most 3° a second, and all of it is counted. A glint is trapped exactly when it has reflected ten times since it was last in the air, and that count never passes ten.
- Only tested: turning a heading by an angle, that taking a ride up over and over is no way to turn faster, and that a tumbler really can trap it. So is the count that the page shows: that it's the one for the moment on show, and reads 10 at no moment before the trap.

**A ride that's taken up goes on from the moment on show, and only a way with no steering in it gets the star for that.**
- Proved: it has the same launch, is under way at that very time, and lists just the boundaries met by then. Of the turns on its record, it keeps all from before that moment and none from after it, and has the heading and the degrees steered that were last recorded. A way that keeps a turn never wins that star, however many tries it was pieced together from.
- Only tested: that the record has each turn at the moment when it was made, which decides whether it's kept.
- Only tested: that the glint is where the replay showed it, that a turn at that very moment is dropped, and that the ride is the same as one flown again from the straw.
- Only tested: that a ride that was never steered ends as it did before. The tests take up all 720 aims at the eight tables, and rides on generated laid tables, on a boundary, a hair before one and in between.
- Only tested: when the button and G work, the pause, the old trail, the hint, and that the slider stays still on a phone.

It's also proved that a ride wins stars just when it reaches the eye, that the third is for getting there unsteered, and that adding a star to those saved loses no other. Each table's second star, the hints, the dots, the camera, the controls and the rest of the picture are only tested. So is the fact that every star can be won. So are what's in view in a small window, and a tap beside another finger, for which the phone is Chromium's emulated one.

**Every laid table is within the limits, and its link or a reload gives back exactly that table.**
- Proved: no table can be made, by any code, with more than eight pieces, an eye out of range or a piece that fails the check on pieces. Any other can be. A piece that passes is from 2 to 12 cm, doesn't have the glint's start inside it, and has all of its outline within the room and 48 cm across, give or take rounding. Reading a table's link gives back exactly that table.
- Only tested: a piece's outline from its numbers, its distance from the glint's start, and that the check refuses no piece that's allowed. Those are compared with a separate model.
- Only tested: that a link that's cut short is refused, that what's saved comes back, and all that the page does with a change, a drag, Undo, Share and Keep. What's saved is checked against the limits each time that it's read.

**A typed number is kept for what it was typed for, or refused with a reason that can be read.**
- Only tested: the tests leave a field by keys, buttons, the picture, a link and a reload, with a finger and with a mouse.

**A laid table's count and hint agree with real rides.**
- Proved: each of the 720 aims gets a trial ride, and just those that pass are counted, once each. There's a hint just when there's such an aim, and it's ten degrees wide and holds one. The clear pieces come after the tumbler in the order that they were added, and no wood is left out.
- Only tested: that an aim passes its trial just when a real ride reaches the eye unsteered within a minute. The tests compare all 720 aims at 60 generated tables.
- Only tested: the rule for faces and corners, and that the page never shows another table's count.

**With the sound off, no note plays.**
- Proved: the one function that sends notes to the speaker sends none while the sound is off.
- Only tested: that the right notes are sent while it's on. The tests listen in the speaker's place, so none hears what the browser then plays.

Where the prover can't rule out a failure, these are checked as the page runs: a sine is from 0 to 1, steering is from -1 to 1, a frame's time isn't negative, the replay asks for no more of the log than there is, a ride is taken up between its launch and its end, a ray has something ahead of it to end on, a picked or dragged piece is on the table, and there's a clear spot for the label.

## Choices that the brief left open

- Light never splits. Real glass reflects a little at every angle, but here a glint either gets through or doesn't.
- Opaque things, such as the menu, have no far side to bend into. They end the ride, and aren't listed as boundaries. Nor is a place where two pieces of one material touch.
- The straw and the scenery don't get in the light's way, and nor do trimmings such as a cup's handle or a cat's ears. Glassware stands on a film of air.
- A glint that reflects ten times without getting out into the air is trapped, and its ride ends, even if it would have got out later.
- The straw seems to lie straight back along the way that the light arrived. Its distance is the length of the path, with each stretch divided by its material's index, but no further than the edge of the room. That's the textbook's apparent depth, and it ignores how a curved surface focuses.
- The straw can seem to be where something opaque is, such as the menu or wood. It's then said to be in whatever clear material is there, or in mid-air.
- On a laid table a glint can go to and fro for minutes without being trapped, since it keeps getting out into the air. Its ride goes on, but the count and the hint give up after one minute.
- A ride that's taken up at a boundary has already met it. A turn that began at that very moment is dropped, so at 0 s nothing has been steered.
- A frame's steering is one turn, made as the frame begins. A ride that's taken up partway through a frame keeps and counts all of that turn, and can't turn again until the rest of the frame has passed. So taking it up over and over is no way to turn faster.
- The view follows the glint, unless the device asks for less motion.

## Limits

- An arrow key that's pressed during the replay, and held through Ride from here, doesn't steer until it's pressed again.
- Text that isn't a number, such as "1e", gets a separate notice with a Dismiss button, unlike the other refusals.
- The game has been tried only in Chromium, and on no real phone.

## The code

It's all in site/src.

| | |
|-|-|
| The rules, with no vars or views | optics, shape, scene, logbook, ride, forecast, illusion, piece, callout, replay, stars, hints, camera |
| The rules for a laid table | laying/ |
| Proofs about rounding, which never run | snell, rounding |
| The tables | seats, levels, layouts, tableware |
| The state | game, my_table, typing, tally, sharing, pilot, fingers, playback, viewpoint, commands, chimes, speaker |
| The page | app, words, panels/ and the drawings in picture/ |

Of Stet's own parts it uses the look, icons, dialogs, tooltips, shortcuts, extra/undo, and extra/data_table for the replay. It leaves out four that might have fitted. Tabs would take the arrow keys, which aim and steer, so tables are chosen in a dialog. extra/zoomable would take drags and the arrow keys too, and here the camera moves by itself. Toasts would repeat what the caption under the picture already says, and can't be put away by the next press, as a refusal is. extra/sortable puts rows in order, where pieces are dragged about a picture and keep the order that they came in.
