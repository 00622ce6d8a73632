# The Squid’s Long Arms

This page is an instrument for people who love drone music, in which a few notes are held for a long time while their tone slowly changes. You don't need to know how to play a piano.

Each note that you hold takes one of a bigfin squid's eight arms. The arm is a chain of 48 weights and springs that ripples slowly enough to watch. Its outline, read hundreds of times a second, is the note's sound wave. So touching an arm changes how its note sounds, but never its pitch.

## Playing a first drone

The page is written in Stet, whose pages are experimental, and it has only been tried in Chromium. You need Stet, and Node 22.15 or later. Run this in the project's folder:

    stet run --watch

1. Open http://127.0.0.1:8080. You see a squid with eight rippling arms, and a card below each. Nothing sounds yet.
2. Press **Start a drone**. Two arms glow green and one glows blue, and their cards say D3 147 Hz, A3 220 Hz and D4 294 Hz. You hear those three notes, and their tone drifts as the arms ripple.
3. Hold the mouse's button down, and sweep across the glowing arms. Each gets a new ripple, the wave on its card changes, and its note's tone changes with it.
4. Leave it alone. In about a minute and a half the arms straighten and the sound dies. The page says "3 notes have still arms, so they’re silent. Flick them." Another sweep brings them back.
5. Press **Let go**, and the arms stop glowing and fall silent.

To choose your own notes, click the piano's keys, or hold down the letters from A to ; on your keyboard.

## Shaping the sound

A bigger bend in an arm is louder, a finer ripple is brighter, and a straight arm is silent. Choose a tool by its button or by the keys 1 to 4, and use it on a glowing arm.

- **Flick** sends a broad ripple along each arm that you tap or sweep across. The note swells, and its tone rolls slowly as the ripple travels. A faster sweep makes bigger ripples.
- **Stroke** combs fine ripples into the part of an arm that you slide along. They make the note brighter, and most of all near the tip. The water smooths them away sooner than broad ones.
- **Pinch** holds an arm and bends it. The bend keeps the note sounding with a steady tone for as long as you hold it, and becomes a ripple when you let go. If you lead an arm's lower half to a neighbor, the two cling and trade ripples until you yank the knot.
- **Stiffen** tightens the springs that you rub, so ripples cross them faster and the tone shivers. It makes no ripple of its own, and wears off in 25 seconds.

The water has three sliders.

- **Ripples last** sets how long an untouched arm goes on sounding. A ripple takes about 4 seconds to shrink to a third at the slider's left end, and about 40 at its right.
- **Echo** sets how much you hear of a vast, dark space, which rings for up to four seconds. It starts at 40 of 100.
- **Volume** sets how loud everything is, the echo included. It starts at 70 of 100.

If you let the lanternfish in, they flick the arms and keep a drone going by themselves.

## What's proved, and what's only tested

The proofs cover the code that holds notes, moves the arms and steps through each wave. It's proved that each held note owns just one arm, that a note's pitch doesn't depend on how that arm moves, that a straight, still arm is silent, and that an untouched ripple dies down. It's also proved that two arms go on clinging until a tug or their link parts them.

The proofs leave three gaps.

- **The page around that code is only tested.** Tests check that each key, click or touch does the right thing, that the arms and the synth are kept up to date, and what's drawn and how it's laid out.
- **What you hear is only tested.** No proof says that a rippling arm makes any sound, or that the sound has the arm's shape. The sound has been measured, but nobody has tuned it by ear. Every touch in the tests is Chromium's imitation.
- **A panic isn't ruled out,** such as an overflow. A range that isn't proved, such as that of a flick's strength, is checked as the page runs.

## The exact rules

Each rule is followed by what's proved of it, what's only tested, and any limit that it has. A rule with no proved part is only tested.

A *gap* is the distance between two arms at rest. A *tick* is one 10 ms step of the arms' motion. An arm's *motion* is the energy in its springs as well as its weights, so an arm that's held bent has some. A *voice* is the part of the synth that plays one note.

### Holding notes

**A click on the piano keeps a note on until the next click.** The letters from A to ; hold notes while they're down, or turn them on and off with Shift. A letter alone leaves a note on if it's kept on already. Z and X change the piano's octave. These keys do nothing with Ctrl, Alt or Command. Escape lets go of every note, unless it's closing a tooltip. Leaving the window, or calling for the browser's menu with a mouse, lets go of the notes that letters are holding. A finger's or a pen's long press lets go of nothing.
- Proved: A letter's note is let go when the last letter holding it comes up, and not if it was kept on.
- Limit: Every letter key goes by its place on a QWERTY keyboard, whatever the layout. That's true of the piano's letters, and of Z, X, C and V too.

**Each held note owns exactly one arm.**
- Proved: No note has two arms, and no arm has two notes. A note is refused only when no arm is free. Holding or letting go of one note never moves another, and a note that's in the next chord too stays on its arm.
- Limit: A ninth note is refused, and the page says so. It takes no other note's arm.

**A new note takes the free arm with the most motion.** In a tie, it takes the leftmost.
- Proved: A note that's clicked or typed takes that arm, even in a tie.
- Only tested: A chord's notes take their arms in the same way.

**The list of held notes runs from low to high,** whichever octave the piano shows. Each row has the note's name, its ratio unless the scale is Equal, its nudge, and its pitch to two decimals. There you can nudge a note, put its nudge back to 0, or let just that note go. The order is that of the piano's keys, even where nudges take two neighbors past each other, so a row doesn't move while you nudge it. The list keeps room for eight notes, so the page never changes height.
- Proved: The list has each held note once, in that order, with its own ratio, nudge and pitch, and it has no others.

### Ripples and their sound

**A note's wave is its own arm's outline.** The outline is read down the arm and back up, since a traveling ripple would bend the pitch if it were read one way only. The card below each arm shows one cycle of its wave, its note, and that note's pitch in whole hertz.
- Proved: Each held note has just one voice, which is given the wave from that note's arm. No other voice is held.
- Only tested: The wave has the outline's shape.

**A straight, still arm is silent.** That holds even if it leans, so two clinging arms can come to rest together.
- Proved: An arm with no motion is straight, and its wave is flat just when it's straight. A voice takes a fixed time to blend into a flat wave, and one that starts on a flat wave needs none. From then on it adds no sound, however it's retuned or moved.
- Only tested: The blend takes 40 ms, and a note that's let go fades out.
- Limit: The echo of an arm's earlier sound rings on for up to four seconds.

**An untouched ripple always dies down,** and so does one under a pinch that keeps still. A still pinch would feed a *tangle*, which is a row of arms that cling at different heights, so their ripples die sooner while it's there.
- Proved: While nothing touches it, the squid loses at least a fixed share of its motion at each tick, clinging or not. So does each arm that clings to none. In the end exactly none is left.
- Only tested: Ticks go on in a hidden tab, and ripples last for as many seconds as they should. They die down under one pinch that keeps still, on clinging arms too.
- Limit: One still pinch low on an arm can keep a ripple of about two pixels going, if Ripples last is near its most.
- Limit: Two still fingers on one arm, or on arms that cling, can in rare places keep a ripple going between them, or even work it up.

**No sample of either channel passes full scale.** A limiter turns loud sound down, and then a curve rounds off any peak that's still over nine tenths of full scale.
- Proved: Every level of that curve is within full scale, and its level for silence is 0. The rounding that it's drawn from leaves a sample of up to nine tenths as it is.
- Only tested: All of the sound goes through the curve last, and an ordinary chord comes out of it unchanged.

**If the browser won't start the sound, the page says so.** Where it only refused, as a phone does during a call, the next click or key tries again.

### Tuning

**A held note sounds at the pitch that the tuning and its nudge give.** Once any glide is over, it's within 0.001 Hz of that, however its arm moves or clings. Concert A is a whole number of hertz from 415 to 466, which starts at 440 and sets A4 in equal temperament. Root is one of the twelve note names, and starts at D. A chord's button, or Start a drone, sets the root to that chord's lowest note, in any scale.

Scale starts at Equal, where the root makes no difference. In Pure and Harmonic, the root keeps its Equal pitch in every octave. Any other note is a ratio times the nearest root below it, even one below the piano's range.

| Semitones above the root | 0 | 1 | 2 | 3 | 4 | 5 | 6 | 7 | 8 | 9 | 10 | 11 |
|-|-|-|-|-|-|-|-|-|-|-|-|-|
| Pure | 1/1 | 16/15 | 9/8 | 6/5 | 5/4 | 4/3 | 45/32 | 3/2 | 8/5 | 5/3 | 9/5 | 15/8 |
| Harmonic | 1/1 | 17/16 | 9/8 | 19/16 | 5/4 | 21/16 | 11/8 | 3/2 | 13/8 | 27/16 | 7/4 | 15/8 |

- Proved: Once any glide is over, a note's voice reads its wave at the pitch that was worked out for it, to within 0.0005 Hz. A new shape doesn't disturb that reading. This holds up to 1,000 Hz, at sample rates from 3 to 768 kHz.
- Only tested: The pitch is worked out rightly, which is checked for every note of every tuning. The synth goes by the browser's sample rate.

**A nudge moves one held note from its tuned pitch,** by whole cents from −50 to +50. It lasts while the note is held, through changes of tuning, octave and chord, and when the drone is moved. It ends when the note is let go in any way, and never passes to the next note on that arm.
- Proved: Nudging changes that note's nudge and no other. A nudge lasts for as long as its note is held, and a new note starts with none.

**A held note whose pitch changes glides there** in half a second, with no click, gap or overshoot. A change during a glide starts a new one from the pitch that it has reached. A new note starts at its own pitch. One that's let go fades at the pitch that it had reached, and if it's held again at another pitch while it fades, both are heard.
- Proved: A held note whose pitch changes glides from where it is, for a fixed time, and never jumps, turns back or overshoots. One whose pitch comes out the same is undisturbed. A new note doesn't glide, and nor does one that has been let go.
- Only tested: A glide takes half a second, is even, and has no click or gap. A note that's let go and at once held again counts as new.

**Tuning and nudging change only pitch.** They never move a note to another arm, disturb a ripple or a knot, or make a still arm sound.
- Proved: Nudging moves no note to another arm.
- Only tested: Tuning and nudging disturb no ripple or knot.

### Moving the drone

**Drone down and Drone up move the held notes by an octave,** whether or not the piano shows them. The keys C and V do the same, once for each press, but not with Ctrl, Alt or Command. A note can't go below C2 or above E5, or onto a note that stays, since a note has only one arm. Such a note stays as it is, and the others still move. A note can take the place of one that moves too. So Drone down leaves D2 and D3 where they are, but takes D3 and D4 to D2 and D3. A button is disabled when it would move nothing, and its key then does nothing.
- Proved: Each held note goes just an octave, unless that's below C2, above E5 or onto a note that stays. Then it stays. None is lost or added. The check behind each button rightly says whether it would move anything.
- Limit: A move isn't always undone by the opposite one, since a note that stayed for the first may move with the second.

**A moved note keeps its arm and its nudge, and is held as it was.** One that a letter is holding is let go when that letter comes up. It glides as a retuned note does, to twice or half the pitch that it had been tuned and nudged to. It goes by its new name on the piano, the cards and the list, its arm has that name's color, and its old key is free to be held as a new note. It keeps its row in the list, and the focus if it has it, so the arrow keys go on nudging the same note.
- Proved: Each moved note keeps its arm, its nudge and its voice, and is still held by the same letter, or still kept on.
- Only tested: The new pitch is twice or half the old.

**Moving changes only the notes.** It flicks nothing, disturbs no ripple or knot, and never makes a still arm sound. The piano's octave and the tuning stay as they are.
- Only tested: Moving disturbs no ripple or knot, and leaves the piano's octave and the tuning alone.

### Touching the arms

**A mouse or several fingers at once can use the chosen tool.** One sweep flicks each arm once. To flick one the same way again, draw back by a quarter of a gap. A lanternfish flicks whichever tool is chosen.

**An arm comes before a card or a link.** A touch that's centered within four pixels of an arm, down to its tip, uses the chosen tool there, even if the fingertip overlaps a button.
- Only tested: A touch on an arm's end presses no link or card.

**Each tool can be used without a pointer.** Pressing a card uses the chosen tool on its arm, and the link between two cards joins or parts their arms.
- Limit: The keyboard doesn't do all that a pointer can. A card touches its arm at a random place, always to the right and at one strength. It can't hold a pinch, stroke just part of an arm, choose where a knot goes, or dismiss the hint to sweep.

**A resting hand adds nothing.** It may waver by two pixels each way. So a sweep counts about every five pixels, as does a stroke of under about seven pixels a second.
- Proved: Once a flicking or stroking hand has paused for a fifth of a second, no move within four pixels, across and down, of where it last counted changes any arm.
- Only tested: That place is where the hand came to rest, and a real stroke combs the arm however slowly it's made.
- Limit: If the hand stops between two counts, a waver may finish that one step.

**No touch leaves the arm that it touches with more than a set amount of motion.**
- Checked: Every touch scales its arm down until it's under that amount.
- Limit: An arm that's fed by the ones that it clings to can gather more.

### Clinging and tugs

**Two neighbors cling if their lower parts touch,** and then trade ripples. They cling at one place, which is their *knot*. After a tug they're *shy*, and won't cling for eight seconds unless you lead them together. The rest of the yank that parted them doesn't count as leading, until the hand has rested for a second or turned back.
- Proved: Two arms start to cling only where their lower parts touch or cross, or when they're joined, which brings them together. If they touch there at a tick, they always cling, unless they're shy.
- Only tested: Only a tug makes a pair shy, that lasts eight seconds, and leading them together ends it. They trade about two fifths of a ripple that passes the knot.
- Limit: Only neighbors cling, and only by their lower parts. Other arms pass through each other.

**Arms cling until a tug or their link separates them.** To tug, pinch the knot and yank it either way. A gentle pull, or a still pinch beside the knot, draws both arms along.

Exactly, a pinch tugs when the hand is over two fifths of a gap to one side of the weight that it holds, and has itself moved that way. It has to be over a tenth of a gap farther that way than it was at some moment of the last second, since it came down.

Either way counts if the pinch *has the knot*. That is, the arms were clinging when it took hold, they haven't parted since, and it holds the knot's weight, any below it, or one of the three just above. Otherwise only a pull toward the arm's own side counts, so leading one arm into another never parts them by overshooting. An arm that clings on both sides has each knot judged by itself, and one yank may part both.
- Proved: Given where a hand has been and which knots it has, its pinch parts a pair just when it's a tug. A new pinch has just the knots described above, and loses one for good when that pair parts. A hand that has kept within a tenth of a gap of where it is parts nothing. Nor do time, joining, the other tools or the fish, and the link is the only other way to part a pair. After every tick, arms that were clinging are together at their knot, though a touch can open it until the next.
- Only tested: A real yank reaches the arm as a tug, and a hand remembers just its last second. A yank is about as easy either way, a gentle pull isn't one, and the arms stay apart afterward. Other controls never set the link off.
- Limit: A tug is measured in gaps, and a narrow phone's are small. So there a pinching finger's tremble can count as a tug, and part a knot.

### Taps, sliders and scrolling

**A finger's tap on a key, a button or a choice counts once, as it lifts,** whatever other fingers are down. A tap may slip by 15 pixels, and last for any time unless the browser calls it a long press. A lone finger's tap on a button is the browser's to judge, and the rest are the page's.
- Proved: A move ends a tap just when it's judged to be too far from where the finger landed. A finger that has stopped being a tap never becomes one again.
- Only tested: Too far means over 15 pixels, on the screen or on the page. A tap presses its control just once, and leaves the other touches going.

**A finger sets a slider by a tap or a sideways drag, and scrolling never changes a note, a nudge or a setting.** A finger that goes farther than a tap may is dragging if it has gone more across than up or down, and a drag that then turns up or down is still a drag. Any other finger leaves the slider as it was, and so does a touch that stops the page gliding. A finger that scrolls or zooms presses nothing.
- Proved: A move that leaves a finger as far up or down as across from where it landed never starts a drag. A finger that has scrolled never becomes a drag or a tap.
- Only tested: Only a tap or a drag gets through to a slider, and the page hears when the browser begins to scroll.
- Limit: While a finger that has scrolled is still down, another can tap an arm, but can't sweep, rub or pinch one. Three fingers on the controls count as that once they waver.

### Settings

**The water's sliders and the tuning are remembered for your next visit.** Notes and their nudges aren't. Tabs share those sliders and that tuning, so a chord in one tab sets the root in the others.

**If the browser prefers reduced motion, the fins and the specks keep still.** The arms still ripple.

## Working on it

    stet prove            # proves the claims
    stet test --scripts   # runs the tests, and the scripts in test/
    stet release          # writes the site to site/dist, which needs https or localhost for its sound

Most tests of the page need Chromium. So do the scripts, which are skipped without it. The scripts in slow/ are longer, so `stet test` leaves them out. This runs them:

    stet build && for script in slow/*.py; do SITE=site/tmp/site $script; done

### The code

The code is all in site/src.

| Part | Files |
|-|-|
| The rules, which have no vars or views | `holds`, `piano`, `springs`, `arm`, `touches`, `squid`, `wave`, `tuning`, `listing`, `tones`, `glide`, `synth`, `ceiling` |
| Notes and gestures, which have none either | `notes`, `keys`, `chords`, `stage`, `hand` with `sweep` and `pinching`, `track`, `fish` |
| The state | `sea`, `player`, `speaker` |
| A touch's way into the page | `pointers` for the arms, and `fingers` with `slider_grip` for the controls |
| The views | `app`, `scene` with `paint_*`, `cards`, `hint`, `keyboard`, `toolbox`, `water`, `tuner`, `held_list` |

A press on an arm goes from `pointers` to `sea`, which keeps a `Hand` for it until it lifts. The hand turns its path into `touches` of the `squid`. A finger on a control goes to `fingers`, which asks its `Track` whether it's a tap, a drag or a scroll. That may click the control or set the slider for it, which is why `stet needs` lists browser.Navigation for a page with no links.

The page uses Stet's look, icons, tooltips and data table. It leaves widgets/shortcuts, since a piano needs to hear keys come up and goes by their places and not their letters. It leaves extra/gestures, which merges fingers into one pan or zoom, where here each finger touches an arm of its own. It leaves the select in widgets/menus for plain radio buttons, since a select takes the piano's letters to find its options.

### The tests

The tests are in site/src too, and most are in the .tests file that's named for their module.

| What they test | .tests files |
|-|-|
| The rules | `holds`, `piano`, `arm`, `touches`, `squid`, `wave`, `tuning`, `tones`, `synth`, `track` |
| A hand's gestures, with no page | `hand`, `sweep`, `pinching`, `tug`, `tug_model`, which share `hand_helpers` |
| Notes on the page | `keyboard`, `player`, `chords`, `drone_moves`, `tuner`, `held_list` |
| Touches on the page | `pointers`, `fingers`, `toolbox`, `cards`, `fish` |
| The rest of the page | `scene`, `hint`, `water`, and `app` for the layout. All page tests share `helpers` |

Spec functions and models look like copies of the code that they check, and have to stay apart from it, or one slip would change both. They include `yanks`, `place`, `energy`, `is_moved`, `TugModel`, `model_pitch`, the piano's model and the scripts' `weightAt`.

### The scripts

Each script plays the built page in Chromium, and fails if it hears a sample past full scale.

| What they do | Files |
|-|-|
| They measure the real sound and its pitches | `test/listen.py`, `listen_to_chord.py`, `listen_to_tuning.py`, `listen_to_moves.py` |
| They play as loudly as they can | `test/full_scale.py`, `slow/full_volume.py` |
| They imitate fingertips and a long press | `test/fingers.py`, `arm_tips.py`, `long_press.py`, `slow/knot_tails.py`, `resting_hand.py` |
| They break the audio in five ways, right-click a disabled button, and ask for reduced motion | `test/no_sound.py`, `right_click.py`, `reduced_motion.py` |

Their helpers are in test/helpers. `chromium.py` opens the page, `page.py` and `page.js` work its controls and its clock, `sound.py` and `sound.js` listen to it, and `pointers.py` imitates fingers and a mouse. `tails.py` and `loudest.py` have the steps that a script in test/ shares with one in slow/.
