# Reviews

## 2027-01-09, at f20909c

There are three bugs, all in the controls. I found none in the light, the replay's list, the count or the links.

### Bugs, worst first

Each starts from a first visit, and was seen in Chromium. The phone is its emulated touch screen, at 390 by 844.

**1. On a phone, a typed number is lost without a word if you touch another piece next.**
- Input: at My Table, tap Arrange, and add a ball and then a block. Type 8 for the block's size. Without pressing Enter, tap or drag the ball in the picture. Pick the block again, or tap Done.
- Right answer: the block is 8 cm. That size is allowed, and it's what you get by the same steps with a mouse, or by tapping the ball in the list or an empty part of the picture.
- What it did: the block is still 4 cm, and is saved so. Nothing says that the number was dropped.

**2. An arrow key that's pressed during the replay, and held, doesn't steer the ride that's taken up.**
- Input: at Tap Water, ride 77°, and press R. At about 2 s, hold the right arrow down. Press G and then Space, and keep the arrow down to the end.
- Right answer: it's seen after 4.5 s, for 1 of 24, as in case 1 of the ticket for Ride from here. The key is held from the moment of resuming, and README.md says that holding an arrow key steers.
- What it did: the page says "Steered 0.0°", and the glint hits the wall after 5.9 s. With the arrow pressed just after G, it's seen.

**3. A refused number gets no lasting reason if you click on without pressing Enter.**
- Input: at My Table, click Arrange, type 20 for the eye's height, and click Done. Or type 13 for a piece's size, and click Add prism, or another piece in the picture.
- Right answer: the page says "The eye must be from 9 to 19 cm up." or "A piece's size must be from 2 to 12 cm." for long enough to read. README.md says that what breaks a limit is refused with the reason.
- What it did: the number is refused, but once the click is over no reason is on show. After Done you're aiming at an eye that's still 15.5 cm up.

### For the owner to decide

- **Should Keep be undoable after a reload?** Lay a table, open a link in a second tab, press Keep there, and reload. The table that you laid is gone for good, and Undo is off in both tabs. README.md says as much, and the page says "Keep replaces My Table.", but Keep asks nothing and is the main button after "Seen!".
- **Should "Steered 0.0°" always be enough for the star?** At Tap Water, launch at 80°, and after 2 s click once on the spot that the glint is heading for. The page says "Steered 0.0°", but the tiny turn costs the star for not steering. The star for steering 10° does go by the rounded figure.
- **Should Aim again appear just where Ride from here was?** On a phone it does. A quick double tap is harmless, but a second tap half a second later ends the ride that was just taken up, and it can't be replayed.

### What I tried

- **The light.** A ray tracer written for this review gave the page's count at 400 generated links, half of them with pieces on a coarse grid so that they touch. Every hint agreed with it. So did 14 rides on the page, in time, number of boundaries and the straw's distance.
- **Taking a ride up.** About 95,000 take-ups of 20,000 randomly steered rides, with uneven frames, at the eight tables and laid ones. Each had the replay's place and rows, and the right material. The star for not steering matched a separate record of the turns, and nothing panicked.
- **The page, in real time.** A ride of 130 s taken up at 120 s, double clicks, keys with a dialog open, and the slider at six sizes of window.
- **Saved work and odd input.** Stars won in two tabs at once, Keep twice and Undo twice, Back and Forward between links, links that are cut, doubled, escaped or huge in their numbers, and odd numbers in the fields.
- **What's called proved.** In a scratch copy, two planted slips passed every proof: counting aims by a steered ride of 3 s, and recording each turn at too early a moment. The committed code has neither.

I didn't try a real phone or another browser, or listen to the sound.
