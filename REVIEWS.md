# Reviews

## 2027-01-09, at f20909c

There are three bugs, all in the controls. I found none in the light, the replay's list, the count or the links.

### Bugs, worst first

Each starts from a first visit, and was seen in Chromium. The phone is its emulated touch screen, at 390 by 844.

**1. On a phone, a typed number is lost without a word if you touch another piece next.**
- Input: at My Table, tap Arrange, and add a ball and then a block. Type 8 for the block's size. Without pressing Enter, tap or drag the ball in the picture. Pick the block again, or tap Done.
- Right answer: the block is 8 cm. That size is allowed, and it's what you get by the same steps with a mouse, or by tapping the ball in the list or an empty part of the picture.
- What it did: the block is still 4 cm, and is saved so. Nothing says that the number was dropped.

**2. An arrow key that's pressed during the replay, and held, doesn't steer the ride that's taken up.**
- Input: at Tap Water, ride 77°, and press R. At about 2 s, hold the right arrow down. Press G and then Space, and keep the arrow down to the end.
- Right answer: it's seen after 4.5 s, for 1 of 24, as in case 1 of the ticket for Ride from here. The key is held from the moment of resuming, and README.md says that holding an arrow key steers.
- What it did: the page says "Steered 0.0°", and the glint hits the wall after 5.9 s. With the arrow pressed just after G, it's seen.

**3. A refused number gets no lasting reason if you click on without pressing Enter.**
- Input: at My Table, click Arrange, type 20 for the eye's height, and click Done. Or type 13 for a piece's size, and click Add prism, or another piece in the picture.
- Right answer: the page says "The eye must be from 9 to 19 cm up." or "A piece's size must be from 2 to 12 cm." for long enough to read. README.md says that what breaks a limit is refused with the reason.
- What it did: the number is refused, but once the click is over no reason is on show. After Done you're aiming at an eye that's still 15.5 cm up.

### For the owner to decide

- **Should Keep be undoable after a reload?** Lay a table, open a link in a second tab, press Keep there, and reload. The table that you laid is gone for good, and Undo is off in both tabs. README.md says as much, and the page says "Keep replaces My Table.", but Keep asks nothing and is the main button after "Seen!".
- **Should "Steered 0.0°" always be enough for the star?** At Tap Water, launch at 80°, and after 2 s click once on the spot that the glint is heading for. The page says "Steered 0.0°", but the tiny turn costs the star for not steering. The star for steering 10° does go by the rounded figure.
- **Should Aim again appear just where Ride from here was?** On a phone it does. A quick double tap is harmless, but a second tap half a second later ends the ride that was just taken up, and it can't be replayed.

### What I tried

- **The light.** A ray tracer written for this review gave the page's count at 400 generated links, half of them with pieces on a coarse grid so that they touch. Every hint agreed with it. So did 14 rides on the page, in time, number of boundaries and the straw's distance.
- **Taking a ride up.** About 95,000 take-ups of 20,000 randomly steered rides, with uneven frames, at the eight tables and laid ones. Each had the replay's place and rows, and the right material. The star for not steering matched a separate record of the turns, and nothing panicked.
- **The page, in real time.** A ride of 130 s taken up at 120 s, double clicks, keys with a dialog open, and the slider at six sizes of window.
- **Saved work and odd input.** Stars won in two tabs at once, Keep twice and Undo twice, Back and Forward between links, links that are cut, doubled, escaped or huge in their numbers, and odd numbers in the fields.
- **What's called proved.** In a scratch copy, two planted slips passed every proof: counting aims by a steered ride of 3 s, and recording each turn at too early a moment. The committed code has neither.

I didn't try a real phone or another browser, or listen to the sound.

## 2027-01-09, second review, at 3e31fc8

There are four more bugs, in what fits on the screen and in touch. None gives a wrong ride, count or star. The code is as it was for the review above, so its three bugs and its questions are still open.

### Bugs, worst first

Each starts from a first visit, and was seen in Chromium. A phone is its emulated touch screen, and a size is that of the page's window.

**1. On a short screen, opening a link scrolls the page past its warning, and past most of the picture.**
- Input: on a phone that's sideways, at 844 by 390, open `/#table=water,31_en`, which is cut short. Then, afresh, open `/#table=water,31_end`, ride 80°, and don't scroll.
- Right answer: the first shows "That link isn't a table.", as README.md says. The second opens with the table in view, and "Keep replaces My Table." is seen before Keep is offered.
- What it did: both open scrolled down to Launch, with only the bottom 43 pixels of the picture on show. The refusal is over 300 pixels above the screen, so Tap Water passes for the table that was sent. With the good link, the ride is flown out of sight. Keep then appears as the main button, and its warning has never been in view.
- The refusal is out of sight at 667 by 375 and 915 by 412 too, and on a small upright phone, at 375 by 553 or 360 by 560. It shows at 360 by 640 and 390 by 664.
- Choosing a table scrolls a sideways phone in the same way. Arrange scrolls the whole picture away there, and all but 7 pixels of it at 360 by 560, while the caption says to drag a piece.

**2. On a phone, Resume and Pause do nothing while another finger is steering.**
- Input: at 390 by 844, ride 77° at Tap Water, and take it up at 2 s. Hold Steer right with one thumb, and tap Resume with the other.
- Right answer: the ride sets off, steering right, and is seen, as in case 1 of the ticket for Ride from here. The pause is there "so that I can get ready", and README.md allows for several fingers. With the right arrow key held, a click on Resume does just that.
- What it did: it stays "Paused.", and a second tap does no better. It's the same with the first finger on the picture. In a ride, a tap on Pause is ignored while Steer right is held, and the glint flies on.

**3. The replay's list cuts off its materials, and with larger text its angles.**
- Input: open `/#table=water,31_block,diamond,8,60,20,0_block,crystal,8,68,20,0_block,diamond,8,76,20,0_end`, and ride 80°. Or set the browser's font size to 20 pixels in place of 16, and ride 137° at Neat Grenadine. Both are at 1280 by 800.
- Right answer: each row gives both materials, the outcome and both angles. Rows 4 and 5 of the first ride are "Diamond → Crystal" and "Crystal → Diamond".
- What it did: they read "Diamond → C…" and "Crystal → Dia…", on a phone too. Even at 1920 by 1080, "Glass → Diamond" is cut. With the larger font, every angle in of 10° or more is cut to one digit, as in "4…", and rows read "Glass → …" and "refl…", though the last column has room to spare. Picking a row does show it in full in the loupe.

**4. On a phone that's 320 wide, the loupe's words are printed over each other.**
- Input: open the page at 320 by 568, and scroll to the loupe.
- Right answer: all of it can be read, as it can from 344 wide.
- What it did: "Water →" lies on top of "In water, at 75% speed", and the last line of the explanation is cut off by the panel's edge.

### For the owner to decide

- **Should the picture and Launch both fit on a sideways phone?** At 844 by 390 they don't, however you scroll. With Launch just in view, the top 61 of the picture's 277 pixels are off the screen. That hides the ceiling, and the count toward being trapped, so 43° at The Round Carafe is trapped with no warning on show.
- **Should the buttons stay still when a ride is paused on a phone?** At 390 by 844 they move up 23 pixels, half their height, and back down on Resume. A thumb that waits on the top half of Steer right is then above it.

### What I tried

- **Layout.** Windows from 320 to 1920 wide, phones sideways and with the height that a browser's bars leave, a tablet, and two larger font sizes.
- **Keys and fingers.** Choosing a drink, material or shape by its first letter, typing a number and then dragging that piece with the mouse, steering with the focus in the list, Space after a dialog, and two fingers at once.
- **Random play.** About 5,000 real clicks, taps, keys, drags and changes of link, through every phase. There was no panic or console error, no more than three old trails, and no ride that ran on behind a dialog. None of those rides won a star.
- **Storage and the network.** Storage that's blocked, full or damaged, coming Back to a cached page after another tab had won stars and changed My Table, going offline before the first count, and sharing from plain HTTP or from an address with a query. All were right, and the page says so when it can't save.
- **Sound.** I logged the notes that the browser was asked to play, in a ride, a replay and a ride that was taken up. With the sound off there were none, even after a reload.
- **The apparent straw.** Of 2,607 winning aims at 500 generated tables, just one has its piece cut to under 2 cm. That's in a corner of the room, as README.md allows.

I didn't check the light or what's called proved again, try a real phone or another browser, or listen to the sound. Bugs 1 and 2 depend partly on the browser, so try them on a real phone too.
