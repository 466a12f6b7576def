# Riding the Bent Light

A game in a web page. You are a glint of light on a drinking straw, and you have to reach the eye of someone across a cafe table. You can hardly steer, so you get there by choosing your angle into water, ice, syrup, glass, crystal and diamond. When you arrive, the page draws where the straw seems to be, which is sometimes on the ceiling. There are eight tables, with three stars at each.

It's written in Stet, whose pages are experimental. It needs Node 22.15 or later, and its tests need Chromium, the only browser that it has been tried in.

    stet run --watch    # serves it at http://127.0.0.1:8080
    stet prove          # proves the claims
    stet test           # runs the tests
    stet release        # writes the site to site/dist

## Playing

- **Aim** by dragging on the picture, or with the slider or the arrow keys. The dots show the first part of the way, and the loupe shows what the next boundary will do.
- **Launch** and pause with Space or the main button.
- **Steer** by holding an arrow key or a steering button, or by pressing where you want to go. You turn at most 3° a second.
- **Replay** a finished ride with its slider, or pick a boundary from the list. `?` shows the other keys.

Stars are kept in the browser.

## The rules, and how they're kept

**At every boundary, the angle and the two materials alone decide whether the light bends through or reflects.**
- Proved: the function that decides is given nothing else. It reflects exactly when Snell's law has no answer, and otherwise follows that law to within 1e-12. It never reflects light that comes head on or is entering something denser, and if one approach reflects, so does every shallower one. Every logged boundary has that function's outcome, and the glint leaves on the heading that's worked out from it.
- Only tested: measuring the angle, and turning an outcome into a heading.

**Light always travels slower in the optically denser material.**
- Proved: of any two materials, the one with the higher index has the lower speed.
- Only tested: that the glint moves at that speed.

**The replay lists every boundary met, once each and in order.**
- Proved: meeting a boundary adds exactly one entry to the end of the log, and moving the glint on never changes or removes an earlier one. Each entry starts in the material that the one before left the glint in. The replay has one numbered row for each entry, in the same order, with its materials and its outcome.
- Only tested: finding the boundaries, the angles in each row, and drawing the rows. The tests ride all 720 aims at every table, and generated rides that steer. They walk along each trail, a few units at a time, to see that no boundary was missed or made up.

It's also proved that a ride wins stars just when it reaches the eye, and that adding a star to those saved loses no other. Where the straw seems to be, each table's second star, the hints, the camera and the controls are only tested. So is the fact that every star can be won. No test listens to the sound.

## Choices that the brief left open

- Light never splits. Real glass reflects a little at every angle, but here a glint either gets through or doesn't.
- Opaque things, such as the menu, have no far side to bend into. They end the ride, and aren't listed as boundaries. Nor is a place where two pieces of one material touch.
- The straw and the scenery don't get in the light's way, and nor do trimmings such as a cup's handle or a cat's ears. Glassware stands on a film of air.
- A glint that reflects ten times without getting out into the air is trapped, and its ride ends.
- The straw seems to lie straight back along the way that the light arrived. Its distance is the length of the path, with each stretch divided by its material's index, but no further than the edge of the room. That's the textbook's apparent depth, and it ignores how a curved surface focuses.
- The view follows the glint, unless the device asks for less motion.

## The code

It's all in site/src.

| | |
|-|-|
| The rules, with no vars or views | optics, shape, scene, logbook, ride, illusion, replay, stars, hints, camera |
| The tables | levels, layouts, tableware |
| The state | game, pilot, playback, viewpoint, commands, chimes |
| The page | app, words, panels/ and the drawings in picture/ |

Of Stet's own parts it uses the look, icons, dialogs, tooltips, shortcuts, and extra/data_table for the replay. It leaves out three that might have fitted. Tabs would take the arrow keys, which aim and steer, so tables are chosen in a dialog. extra/zoomable would take drags and the arrow keys too, and here the camera moves by itself. Toasts would repeat what the caption under the picture already says.
