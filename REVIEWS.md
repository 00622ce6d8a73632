# Reviews

## 2027-01-09, of e2ff7cb

This found two small bugs, and no lost setting, wrong pitch, stuck note or panic. Arms are counted from 1, as the cards count them.

### Bugs

**1. Under one still pinch, a ripple can go on for ever.**

- **Input.** In a window of 1280 by 800, wait until the arms are still, and set Ripples last to its most. Choose Pinch, and press arm 1 at (514, 633), which is about five sixths of the way down. Draw it 27 pixels to the left in half a second, which is 0.3 of a gap, and keep the mouse down and still. No arms cling.
- **The right answer.** The ripple dies, and leaves a steady bend. README.md says that ripples die down under one pinch that keeps still, and excepts only two fingers.
- **What it did.** The wave on the arm's card, which has a height of 44, went on swinging by 2.0 after 4, 20 and 40 minutes. Pulls of 0.7 and 1.45 gaps settled at 1.6 and 1.7, and the last was the same after an hour. Its first ripple was slow to go too: it swung by 36 at first, 26 after four minutes and 16 after six. Once let go, each arm was still within two minutes.
- **How far it goes.** What's left moves the arm by about two pixels. It fell to 0.2 or less with Ripples last where it starts, or with the pinch a third of the way down. The page's clock was hurried for these runs, as test/pitches.py hurries it.

**2. On a touch screen, the piano and the buttons ignore a tap while another finger is down.**

- **Input.** On a phone's screen of 390 by 844, tap C3 and G3 together, with two fingers. Or keep C3 on, pinch an arm with one finger, and tap G3, Dusk or Drone up with another.
- **The right answer.** Both notes come on, and each tap does what it does alone. It's an instrument for holding chords while touching the arms. README.md says that several fingers work at once, though it says so of touches, and lists no such limit. The ticket says that Drone up works by finger.
- **What it did.** Nothing: no note came on or moved, and the page said nothing. Each finger's press and lift reached its button, and the same taps worked one finger at a time. This was Chromium's imitation of touch, and not a real phone.

### For the owner to decide

- **Should a second tab retune a drone that's playing?** With Pure and Dusk in one tab, Dawn in another took the first tab's root from D to C, and its F3 from 176.20 to 174.42. README.md allows this, but nothing in the first tab says why its drone changed.
- **Should a double click on a row's × let two notes go?** With Dusk held, one on D3's lets F3 go too, since that row slides under the pointer. Its nudge would go with it, and nothing undoes that.
- **Should the keys follow the keyboard's layout?** README.md says that the piano's letters are QWERTY's, and so are Z, X, C and V. On AZERTY, the key marked W changes the octave. On Dvorak, V does nothing and K moves the drone up, though the help names V.
- **May two still fingers work a ripple up?** README.md says only that they can keep one going. Of 1,000 random pairs of pinches in a test of the rules, three kept a ripple of a fiftieth of a gap for 20 minutes. With Ripples last at its most, another grew from one gap to over four in two minutes, and later died. I didn't get the page to do that.

### What was tried

- **Notes.** 2,800 random steps by real keys and clicks in Chromium: letters, chords, moves, nudges and tunings. The list, the arms, the lit keys, the disabled buttons and the focus agreed with a separate model, as did the sound at 34 points.
- **Two things at once.** Moving or letting go of a note while its slider is dragged, Escape from each kind of control, lifting a pinch off the canvas, two mouse buttons, and leaving the page and coming back.
- **Saved settings** that were cut short, of the wrong shape, forbidden or out of room.
- **The loudest sound,** with eight arms flicked over and over at full volume. It peaked at 0.94, and didn't clip.
- **Still hands.** 3,600 random single pinches, held for four minutes in a test of the rules, which led to bug 1.
- **Four sizes of window,** from 320 to 1280 wide, with eight notes held.
- **The claims.** Six slips were planted together in a copy, and all 186 claims were still proved. A chord ignored the arms' motions, the synth assumed 44.1 kHz, the synth played only zeros, a hand never pinched, arms went shy with no tug, and letting a note go joined or parted two arms. None is in the program. README.md now calls none of those things proved.

Not tried: other browsers, a real phone, a screen reader, or listening by ear.
