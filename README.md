# The Squid’s Long Arms

A drone instrument in a web page. Each note that you hold takes one of a bigfin squid's eight arms. The arm is a chain of 48 weights and springs that ripples slowly enough to watch, and its outline, read hundreds of times a second, is the note's sound wave.

It's written in Stet, whose pages are experimental. It has only been tried in Chromium.

    stet run --watch    # serves it at http://127.0.0.1:8080, and needs Node 22.15 or later
    stet prove
    stet test --scripts
    stet release        # writes the site to site/dist, which needs https or localhost for its sound

## Playing it

Press **Start a drone**, and sweep across the glowing arms.

- **Notes.** A click on the piano keeps a note on until the next click. The letters from A to ; hold notes while they're down, or turn them on and off with Shift. A letter alone leaves a note on if it's kept on already. Z and X change the piano's octave. Escape lets go of every note, unless it's closing a tooltip. Leaving the window, or calling for the browser's menu with a mouse, lets go of the notes that letters are holding. A finger's or a pen's long press lets go of nothing.
- **Touches.** Keys 1 to 4 choose **Flick**, **Stroke**, **Pinch** or **Stiffen**. Several fingers work at once.
- **Taps.** Each finger's tap on a key, a button or a choice counts once, as it lifts, whatever other fingers are down. A finger that scrolls or zooms presses nothing.
- **Clinging.** Two neighbors cling if their lower halves touch, and then trade ripples. To part them, pinch the knot and yank it either way. A gentle pull, or a still pinch beside it, draws both arms along.
- **Cards.** The card below each arm shows its note and one cycle of its wave. Pressing it uses the chosen tool on that arm, and the link between two cards joins or parts their arms, so each tool can be used without a pointer.
- **An arm comes before a card or a link.** A touch that's centered within four pixels of an arm, down to its tip, uses the chosen tool there, even if the fingertip overlaps a button.
- **Lanternfish,** if you let them in, brush the arms and keep a drone going by themselves.
- **A finger sets a slider** by a tap or a sideways drag. A swipe that scrolls leaves it as it was, and so does a touch that stops the page gliding.
- **The sliders and the tuning** are remembered for your next visit. Notes and their nudges aren't.

## Tuning it

- **Concert A** is a whole number of hertz from 415 to 466, and starts at 440. It sets A4 in equal temperament.
- **Root** is one of the twelve note names, and starts at D. A chord's button, or Start a drone, sets it to that chord's lowest note, in any scale.
- **Scale** starts at Equal, where the root makes no difference. In Pure and Harmonic, the root keeps its Equal pitch in every octave. Any other note is a ratio times the nearest root below it, even one below the piano's range.

| Semitones above the root | 0 | 1 | 2 | 3 | 4 | 5 | 6 | 7 | 8 | 9 | 10 | 11 |
|-|-|-|-|-|-|-|-|-|-|-|-|-|
| Pure | 1/1 | 16/15 | 9/8 | 6/5 | 5/4 | 4/3 | 45/32 | 3/2 | 8/5 | 5/3 | 9/5 | 15/8 |
| Harmonic | 1/1 | 17/16 | 9/8 | 19/16 | 5/4 | 21/16 | 11/8 | 3/2 | 13/8 | 27/16 | 7/4 | 15/8 |

- **A nudge** moves one held note from its tuned pitch, by whole cents from −50 to +50. It lasts while the note is held, through changes of tuning, octave and chord, and when the drone is moved. It ends when the note is let go in any way, and never passes to the next note on that arm.
- **The list of held notes** runs from low to high, whichever octave the piano shows. Each has its name, its ratio unless the scale is Equal, its nudge, and its pitch to two decimals. There you can nudge a note, put its nudge back to 0, or let just that note go. The cards show the same pitch in whole hertz.
- **A held note whose pitch changes glides there** in half a second, with no click, gap or overshoot. A change during a glide starts a new one from the pitch that it has reached. A note whose pitch comes out the same is undisturbed.
- **A new note starts at its own pitch,** and one that's let go fades at the pitch that it had.
- **Once any glide is over,** a held note sounds within 0.001 Hz of the pitch that the tuning and its nudge give, however its arm moves or clings.
- **Tuning and nudging change only pitch.** They never move a note to another arm, disturb a ripple or a knot, or make a still arm sound.

## Moving it

**Drone down** and **Drone up** move the held notes by an octave, whether or not the piano shows them. The keys C and V do the same, once for each press, but not with Ctrl, Alt or Command.

- **A moved note keeps its arm and its nudge,** and glides as a retuned note does. Once that's over, it sounds at twice or half the pitch that it had been tuned and nudged to.
- **A note that can't move stays as it is,** and the others still move. It can't go below C2 or above E5, or onto a note that stays, since a note has only one arm. It can take the place of one that moves too. So Drone down leaves D2 and D3 where they are, but takes D3 and D4 to D2 and D3.
- **A button is disabled when it would move nothing,** and its key then does nothing.
- **A moved note goes by its new name** on the piano, the cards and the list, and its arm has that name's color. Its old key is free to be held as a new note.
- **It's held as it was.** One that was kept on is still kept on, and one that a letter is holding is let go when that letter comes up.
- **Moving changes only the notes.** It flicks nothing, disturbs no ripple or knot, and never makes a still arm sound. The piano's octave and the tuning stay as they are.

## What a tug is

A pinch tugs when the hand is over two fifths of a gap to one side of the weight that it holds, and has itself moved that way. It has to be over a tenth of a gap farther that way than it was at some moment of the last second, since it came down. A gap is the distance between two arms at rest.

- **Either way** counts if the pinch has the knot. That is, the arms were clinging when it took hold, they haven't parted since, and it holds the knot's weight, any below it, or one of the three just above.
- **Otherwise, only a pull toward the arm's own side** counts. So leading one arm into another never parts them by overshooting.
- **An arm that clings on both sides** has each knot judged by itself, and one yank may part both.

## Its rules

The proofs cover the code that holds notes, moves the arms and steps through each wave. They share three gaps:

- **The page around that code is only tested.** That's whether each key, click or touch does the right thing, whether the arms and the synth are kept up to date, and what's drawn.
- **What you hear is only tested.** No proof says that a rippling arm makes any sound, or that the sound has the arm's shape.
- **A panic isn't ruled out,** such as an overflow. A range that isn't proved, such as that of a flick's strength, is checked as the page runs.

Below, a *voice* is the part of the synth that plays one note, and a *tick* is one 10 ms step of the arms' motion.

**Each held note owns exactly one arm.**
- Proved: No note has two arms, and no arm has two notes. A note is refused only when no arm is free. Holding or letting go of one note never moves another, and a note that's in the next chord too stays on its arm. A letter's note is let go when the last letter holding it comes up, and not if it was kept on.

**A new note takes the free arm with the most motion.**
- Proved: A note that's clicked or typed does, and a tie goes to the left.
- Only tested: That a chord's notes do too.

**A note's wave is its own arm's outline.**
- Proved: Each held note has just one voice, which is given the wave from that note's arm. No other voice is held.
- Only tested: That the wave has the outline's shape.

**A note's pitch is what the tuning and its nudge give, however its arm moves.**
- Proved: Once any glide is over, a note's voice reads its wave at the pitch that was worked out for it, to within 0.0005 Hz. A new shape doesn't disturb that reading. This holds up to 1,000 Hz, at sample rates from 3 to 768 kHz.
- Only tested: That the pitch is worked out rightly, which is checked for every note of every tuning. That the synth goes by the browser's sample rate.

**A retuned note glides.**
- Proved: A held note whose pitch changes glides from where it is, for a fixed time, and never jumps, turns back or overshoots. One whose pitch is the same is undisturbed. A new note doesn't glide, and nor does one that has been let go.
- Only tested: That a glide takes half a second, is even, and has no click or gap. That a note which is let go and at once held again counts as new.

**A nudge belongs to one held note.**
- Proved: Nudging changes that note's nudge and no other, and moves no note to another arm. A nudge lasts for as long as its note is held, and a new note starts with none.
- Only tested: That tuning and nudging disturb no ripple or knot.

**The drone moves by an octave.**
- Proved: Each held note goes just an octave, unless that's below C2, above E5 or onto a note that stays. Then it stays. None is lost or added. Each keeps its arm, its nudge and its voice, and is still held by the same letter, or still kept on. The check behind each button rightly says whether it would move anything.
- Only tested: That the new pitch is twice or half the old. That moving disturbs no ripple or knot, and leaves the piano's octave and the tuning alone.

**The list has the held notes.**
- Proved: It has each one once, in the order of the piano's keys, with its own ratio, nudge and pitch, and no others.

**A straight, still arm is silent.**
- Proved: An arm with no motion is straight, and its wave is flat just when it's straight. A voice takes a fixed time to blend into a flat wave, and one that starts on a flat wave needs none. From then on it adds no sound, however it's retuned or moved.
- Only tested: That the blend takes 40 ms, and that a note that's let go fades out. An echo rings on for up to four seconds.

**No sample of either channel passes full scale.** A limiter turns loud sound down, and then a curve rounds off any peak that's still over nine tenths of full scale.
- Proved: Every level of that curve is within full scale, and its level for silence is 0. The rounding that it's drawn from leaves a sample of up to nine tenths as it is.
- Only tested: That all of the sound goes through the curve last, and that an ordinary chord comes out of it unchanged.

**An untouched ripple always dies down.**
- Proved: While nothing touches it, the squid loses at least a fixed share of its motion at each tick, clinging or not. So does each arm that clings to none. In the end exactly none is left.
- Only tested: That ticks go on in a hidden tab, and how many seconds it all takes. That ripples die down under one pinch that keeps still, on clinging arms too. "Its limits" has the exceptions.

**A finger's tap does what it was aimed at, once, whatever other fingers are down.** A lone finger's tap on a button is the browser's to judge, and the rest are the page's.
- Proved: A move ends a tap just when it's judged to be too far from where the finger landed. A finger that has stopped being a tap never becomes one again.
- Only tested: That this is over 15 pixels, on the screen or on the page. That a tap then presses its control, just once, and leaves the other touches going. That a touch on an arm's end presses no link or card.

**Scrolling never changes a note, a nudge or a setting.**
- Proved: A move that leaves a finger as far up or down as across from where it landed never starts a drag. A finger that has scrolled never becomes a drag or a tap.
- Only tested: That only a tap or a drag gets through to a slider, and that the page hears when the browser begins to scroll.

**A resting hand adds nothing.** It may waver by two pixels each way.
- Proved: Once a flicking or stroking hand has paused for a fifth of a second, no move within four pixels, across and down, of where it last counted changes any arm.
- Only tested: That this is where the hand came to rest, and that a real stroke combs the arm however slowly it's made.

**Arms that touch can cling.** After a tug, a pair is *shy* for a while, and won't.
- Proved: Two arms start to cling only where their lower parts touch or cross, or when they're joined, which brings them together. If they touch there at a tick, they always cling, unless they're shy.
- Only tested: That only a tug makes them shy, how long that lasts, and that leading them together ends it. How much of a ripple they trade.

**Arms cling until a tug separates them.**
- Proved: Given where a hand has been and which knots it has, its pinch parts a pair just when it's a tug, as "What a tug is" describes. A new pinch has just the knots described there, and loses one for good when that pair parts. A hand that has kept within a tenth of a gap of where it is parts nothing. Nor do time, joining, the other tools or the fish. After every tick, arms that were clinging are together at their knot, though a touch can open it until the next.
- Only tested: That a real yank reaches the arm as a tug, and that a hand remembers just its last second. That a yank is about as easy either way, that a gentle pull isn't one, and that the arms stay apart afterward.
- The link between two cards is the only other way to part them. That's proved, but not that no other control sets the link off.

**No touch leaves the arm that it touches with more than a set amount of motion.**
- Checked on every touch, which scales the arm down until it's under the limit. An arm that's fed by the ones that it clings to can gather more.

The drawing, the gestures, the layout and the alert for a browser that won't start its sound are only tested. Most tests of the page need Chromium. So do the scripts in test/, which play the built page in it, measure its real output and its pitches, break its audio in five ways, right-click a disabled button, and imitate fingertips and a long press. They're skipped without it. Each of them fails if it hears a sample past full scale. The sound has been measured, but nobody has tuned it by ear, and every touch has been Chromium's imitation.

The scripts in slow/ are longer, so `stet test` leaves them out. This runs them:

    stet build && for script in slow/*.py; do SITE=site/tmp/site $script; done

## What the brief left open

- **One sweep flicks each arm once.** To flick one the same way again, draw back by a quarter of a gap.
- **A sweep counts about every five pixels,** since less may be a waver. So does a stroke of under about seven pixels a second. If the hand stops between two counts, a waver may finish that one step.
- **A tap may slip by 15 pixels,** and last for any time unless the browser calls it a long press. A finger on a slider that goes farther is dragging if it has gone more across than up or down, and otherwise leaves the slider alone.
- **Motion is energy,** in the springs as well as the weights, so an arm that's held bent has some. In a tie, the leftmost arm is taken.
- **The outline is read down the arm and back up.** Read one way only, a traveling ripple bends the pitch.
- **A straight arm is silent even if it leans,** so two clinging arms can come to rest together.
- **Two arms cling at one place.** After a tug they won't cling for eight seconds, unless you lead them together. The rest of the yank that parted a knot doesn't count as leading, until the hand has rested for a second or turned back.
- **A still pinch calms a tangle,** which is a row of arms that cling at different heights. Their ripples die sooner while it's there, since it would otherwise feed them.
- **The list is in the order of the piano's keys,** even where nudges take two neighbors past each other, so a row doesn't move while you nudge it. It keeps room for eight notes, so that the page never changes height.
- **A note that's let go during a glide** fades at the pitch that it had reached. If it's held again at another pitch while it fades, both are heard.
- **A moved note keeps its row in the list,** and the focus if it has it, so the arrow keys go on nudging the same note.
- **A move isn't always undone by the opposite one,** since a note that stayed for the first may move with the second.
- **Tabs share one tuning,** as they share the sliders. So a chord in one tab sets the root in the others.
- **If the browser won't start the sound,** the page says so. Where it only refused, as a phone does during a call, the next click or key tries again.

## Its limits

- **Only neighbors cling, by their lower parts.** Other arms pass through each other.
- **A ninth note is refused,** and the page says so. It takes no other note's arm.
- **The echo starts at 40 of 100.** A still arm adds no sound, but the echo of its earlier sound rings on for up to four seconds.
- **While a finger that has scrolled is still down,** another can tap an arm, but can't sweep, rub or pinch one. Three fingers on the controls count as that once they waver.
- **The keyboard doesn't do all that a pointer can.** A card touches its arm at a random place, always to the right and at one strength. It can't hold a pinch, stroke just part of an arm, choose where a knot goes, or dismiss the hint to sweep.
- **Every letter key goes by its place on a QWERTY keyboard,** whatever the layout. That's the piano's letters, and Z, X, C and V too.
- **One still pinch** low on an arm can keep a ripple of about two pixels going, if Ripples last is near its most.
- **Two still fingers** on one arm, or on arms that cling, can in rare places keep a ripple going between them, or even work it up.
- **A tug is measured in gaps,** and a narrow phone's are small. So there a pinching finger's tremble can count as a tug, and part a knot.

## The code

It's all in site/src.

| Part | Files |
|-|-|
| The rules, which have no vars or views | `holds`, `piano`, `springs`, `arm`, `touches`, `squid`, `wave`, `tuning`, `listing`, `tones`, `glide`, `synth`, `ceiling` |
| Notes and gestures, which have none either | `notes`, `keys`, `chords`, `stage`, `hand`, `finger`, `fish` |
| The state | `sea`, `player`, `speaker`, `fingers` |
| The views | `app`, `scene` with `paint_*`, `cards`, `hint`, `keyboard`, `toolbox`, `water`, `tuner`, `held_list` |

The page uses Stet's look, icons, tooltips and data table. It leaves widgets/shortcuts, since a piano needs to hear keys come up and goes by their places and not their letters. It leaves extra/gestures, which merges fingers into one pan or zoom, where here each finger touches an arm of its own. It leaves the select in widgets/menus for plain radio buttons, since a select takes the piano's letters to find its options.
