# Reviews

## 2027-01-09, of e2ff7cb

This found two small bugs, and no lost setting, wrong pitch, stuck note or panic. Arms are counted from 1, as the cards count them.

### Bugs

**1. Under one still pinch, a ripple can go on for ever.**

- **Input.** In a window of 1280 by 800, wait until the arms are still, and set Ripples last to its most. Choose Pinch, and press arm 1 at (514, 633), which is about five sixths of the way down. Draw it 27 pixels to the left in half a second, which is 0.3 of a gap, and keep the mouse down and still. No arms cling.
- **The right answer.** The ripple dies, and leaves a steady bend. README.md says that ripples die down under one pinch that keeps still, and excepts only two fingers.
- **What it did.** The wave on the arm's card, which has a height of 44, went on swinging by 2.0 after 4, 20 and 40 minutes. Pulls of 0.7 and 1.45 gaps settled at 1.6 and 1.7, and the last was the same after an hour. Its first ripple was slow to go too: it swung by 36 at first, 26 after four minutes and 16 after six. Once let go, each arm was still within two minutes.
- **How far it goes.** What's left moves the arm by about two pixels. It fell to 0.2 or less with Ripples last where it starts, or with the pinch a third of the way down. The page's clock was hurried for these runs, as test/pitches.py hurries it.

**2. On a touch screen, the piano and the buttons ignore a tap while another finger is down.**

- **Input.** On a phone's screen of 390 by 844, tap C3 and G3 together, with two fingers. Or keep C3 on, pinch an arm with one finger, and tap G3, Dusk or Drone up with another.
- **The right answer.** Both notes come on, and each tap does what it does alone. It's an instrument for holding chords while touching the arms. README.md says that several fingers work at once, though it says so of touches, and lists no such limit. The ticket says that Drone up works by finger.
- **What it did.** Nothing: no note came on or moved, and the page said nothing. Each finger's press and lift reached its button, and the same taps worked one finger at a time. This was Chromium's imitation of touch, and not a real phone.

### For the owner to decide

- **Should a second tab retune a drone that's playing?** With Pure and Dusk in one tab, Dawn in another took the first tab's root from D to C, and its F3 from 176.20 to 174.42. README.md allows this, but nothing in the first tab says why its drone changed.
- **Should a double click on a row's × let two notes go?** With Dusk held, one on D3's lets F3 go too, since that row slides under the pointer. Its nudge would go with it, and nothing undoes that.
- **Should the keys follow the keyboard's layout?** README.md says that the piano's letters are QWERTY's, and so are Z, X, C and V. On AZERTY, the key marked W changes the octave. On Dvorak, V does nothing and K moves the drone up, though the help names V.
- **May two still fingers work a ripple up?** README.md says only that they can keep one going. Of 1,000 random pairs of pinches in a test of the rules, three kept a ripple of a fiftieth of a gap for 20 minutes. With Ripples last at its most, another grew from one gap to over four in two minutes, and later died. I didn't get the page to do that.

### What was tried

- **Notes.** 2,800 random steps by real keys and clicks in Chromium: letters, chords, moves, nudges and tunings. The list, the arms, the lit keys, the disabled buttons and the focus agreed with a separate model, as did the sound at 34 points.
- **Two things at once.** Moving or letting go of a note while its slider is dragged, Escape from each kind of control, lifting a pinch off the canvas, two mouse buttons, and leaving the page and coming back.
- **Saved settings** that were cut short, of the wrong shape, forbidden or out of room.
- **The loudest sound,** with eight arms flicked over and over at full volume. It peaked at 0.94, and didn't clip.
- **Still hands.** 3,600 random single pinches, held for four minutes in a test of the rules, which led to bug 1.
- **Four sizes of window,** from 320 to 1280 wide, with eight notes held.
- **The claims.** Six slips were planted together in a copy, and all 186 claims were still proved. A chord ignored the arms' motions, the synth assumed 44.1 kHz, the synth played only zeros, a hand never pinched, arms went shy with no tug, and letting a note go joined or parted two arms. None is in the program. README.md now calls none of those things proved.

Not tried: other browsers, a real phone, a screen reader, or listening by ear.

## 2027-01-09, a second look, of 3e2864c

The code is the same as above. This looked where that review didn't, and found four more bugs, all in the built page. Every touch was Chromium's imitation, on a screen of 390 by 844 unless another is named. Places are in the window's pixels, before any scrolling.

### Bugs

**1. On a phone, scrolling the page changes whichever slider the finger starts on.**

- **Input.** Press Dusk, and scroll to the list. Put a finger near the right end of F3's slider, and swipe straight down by 200 pixels to get back to the piano. Or start the same swipe near the right end of Concert A, or of Volume.
- **The right answer.** The page scrolls, and the drone stays as it was. Scrolling is the only way between the piano and the list there, and a nudge is meant to last while its note is held.
- **What it did.** The page scrolled, and F3's nudge went from 0 to +49. Concert A went from 440 to 464, and Volume from 70 to 100, and both were saved for the next visit. Nothing gives the old value back. Of 60 swipes from random places over the sliders, the tuning and the list, 15 changed something.
- **How far it goes.** A bare slider on an empty page does the same in Chromium. A swipe that starts on the thumb's middle changes nothing.

**2. With Stroke, a resting finger that wavers by one pixel keeps the arm sounding.**

- **Input.** Wait until the arms are still. Keep A3 on, which takes arm 1, and choose Stroke. Rest a finger at (51, 370), and let it waver between y = 370 and 371 a few times a second.
- **The right answer.** The first touch's ripple dies. The ticket that mended tugs says that a hand that keeps still never works ripples up, and its case 4 counts a tremble of two pixels as still. Under Flick and Stiffen, the ripples did die with that tremble.
- **What it did.** The sound peaked at 0.22 at first, and then stayed at 0.12 or 0.13 after 30, 60 and 90 seconds. With no waver it was 0.02 after 30 seconds, and gone after 60.
- **How far it goes.** It needs the finger to be about midway between two weights, which are five pixels apart there. A mouse does it too, at (794, 497) in a window of 1280 by 800. Ripples last at its least doesn't stop it.

**3. On a phone, flicking a knot's tails parts the knot.**

- **Input.** Wait until the arms are still, and join arms 4 and 5. With Flick, tap the right-hand tail at (200, 481). That's on the canvas, six pixels above the link between the two cards.
- **The right answer.** The tail is flicked, and the arms still cling. README.md says that no tool but a pinch parts them.
- **What it did.** The tap went to "Tug apart arms 4 and 5", and they parted. With a fingertip 24 pixels wide, it did so from the last four of the eleven weights below the knot. With Stroke, that fingertip on the tip of a free arm 4 joined arms 3 and 4.
- **How far it goes.** With Pinch chosen, the same places reached the arm.

**4. At full volume, the sound clips.**

- **Input.** In a window of 1280 by 800, set Volume and Echo to 100. Keep on the eight white keys from C3 to C4. Sweep across all the arms six times, back and forth, a second or so apart.
- **The right answer.** No sample passes 1, which is the most that a loudspeaker is sent. test/listen.py asks for that at these settings, but it measures the left and right channels mixed together. The review above found no clipping either.
- **What it did.** Measured one channel at a time, it reached 1.16, and passed 1 in 128 places in 17 seconds. Dusk reached 1.07. With Echo where it starts, the eight notes reached 1.10.
- **How far it goes.** No place was longer than eight samples, and I couldn't listen to it. It didn't clip with Volume at 70 or 85 and Echo where it starts.

### For the owner to decide

- **Should a tremble count as a tug on a narrow phone?** Case 4 of the ticket that mended tugs presses half a gap beside a knot, and trembles by two pixels each way. The arms still cling at 390 wide, but part at 360 and 320, from either side. There, four pixels is over a tenth of a gap. So the page follows "What a tug is", and that rule disagrees with the case.

### What was tried

These found nothing more.

- **Going back to the page,** both when the browser had kept it and when it hadn't, after another tab had changed the settings. The newer ones survived.
- **Twenty minutes of Dusk and lanternfish,** in real time. Memory stayed under 5 MB, and nothing panicked. The sound had nine seconds of dropouts between minutes 6 and 10, while another test shared the machine, and none before or after.
- **A slow processor.** At a sixth of the speed, quick yanks still parted a knot and gentle pulls didn't. At a twelfth, eight joined arms were drawn nine times a second.
- **Yanks by finger,** at and below a knot, on a phone and a tablet. All 48 parted it.
- **Sample rates** of 8, 16, 96 and 192 kHz. A3 was within 0.0001 Hz at each.
- **A chord that changes the root.** The synth was sent the new notes at their new pitches from the start.
- **Escape, Shift or Alt as the first key.** The next letter was heard.
- **Other displays:** forced colors, a phone on its side, and a tablet.

Not tried: other browsers, a real phone, a screen reader, or listening by ear.
