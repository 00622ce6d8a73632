# The Squid’s Long Arms

A drone instrument in a web page. Each note that you hold takes one of a bigfin squid's eight arms. The arm is a chain of 48 weights and springs that ripples slowly enough to watch, and its outline, read hundreds of times a second, is the note's sound wave.

It's written in Stet, whose pages are experimental. It has only been tried in Chromium.

    stet run --watch    # serves it at http://127.0.0.1:8080, and needs Node 22.15 or later
    stet prove
    stet test --scripts
    stet release        # writes the site to site/dist, which needs https or localhost for its sound

## Playing it

Press **Start a drone**, and sweep across the glowing arms.

- **Notes.** A click on the piano keeps a note on until the next click. The letters from A to ; hold notes while they're down, or turn them on and off with Shift. A letter alone leaves a note on if it's kept on already. Z and X change the piano's octave. Escape lets go of every note, unless it's closing a tooltip. Leaving the window, or calling for the browser's menu with a mouse, lets go of the notes that letters are holding. A finger's or a pen's long press lets go of nothing.
- **Touches.** Keys 1 to 4 choose **Flick**, **Stroke**, **Pinch** or **Stiffen**. Several fingers work at once.
- **Clinging.** Two neighbors cling if their lower halves touch, and then trade ripples. To part them, pinch the knot and yank it either way. A gentle pull, or a still pinch beside it, draws both arms along.
- **Cards.** The card below each arm shows its note and one cycle of its wave. Pressing it uses the chosen tool on that arm, and the link between two cards joins or parts their arms, so each tool can be used without a pointer.
- **Lanternfish,** if you let them in, brush the arms and keep a drone going by themselves.
- **The sliders and the tuning** are remembered for your next visit. Notes and their nudges aren't.

## Tuning it

- **Concert A** is a whole number of hertz from 415 to 466, and starts at 440. It sets A4 in equal temperament.
- **Root** is one of the twelve note names, and starts at D. A chord's button, or Start a drone, sets it to that chord's lowest note, in any scale.
- **Scale** starts at Equal, where the root makes no difference. In Pure and Harmonic, the root keeps its Equal pitch in every octave. Any other note is a ratio times the nearest root below it, even one below the piano's range.

| Semitones above the root | 0 | 1 | 2 | 3 | 4 | 5 | 6 | 7 | 8 | 9 | 10 | 11 |
|-|-|-|-|-|-|-|-|-|-|-|-|-|
| Pure | 1/1 | 16/15 | 9/8 | 6/5 | 5/4 | 4/3 | 45/32 | 3/2 | 8/5 | 5/3 | 9/5 | 15/8 |
| Harmonic | 1/1 | 17/16 | 9/8 | 19/16 | 5/4 | 21/16 | 11/8 | 3/2 | 13/8 | 27/16 | 7/4 | 15/8 |

- **A nudge** moves one held note from its tuned pitch, by whole cents from −50 to +50. It lasts while the note is held, through changes of tuning, octave and chord, and when the drone is moved. It ends when the note is let go in any way, and never passes to the next note on that arm.
- **The list of held notes** runs from low to high, whichever octave the piano shows. Each has its name, its ratio unless the scale is Equal, its nudge, and its pitch to two decimals. There you can nudge a note, put its nudge back to 0, or let just that note go. The cards show the same pitch in whole hertz.
- **A held note whose pitch changes glides there** in half a second, with no click, gap or overshoot. A change during a glide starts a new one from the pitch that it has reached. A note whose pitch comes out the same is undisturbed.
- **A new note starts at its own pitch,** and one that's let go fades at the pitch that it had.
- **Once any glide is over,** a held note sounds within 0.001 Hz of the pitch that the tuning and its nudge give, however its arm moves or clings.
- **Tuning and nudging change only pitch.** They never move a note to another arm, disturb a ripple or a knot, or make a still arm sound.

## Moving it

**Drone down** and **Drone up** move the held notes by an octave, whether or not the piano shows them. The keys C and V do the same, once for each press, but not with Ctrl, Alt or Command.

- **A moved note keeps its arm and its nudge,** and glides as a retuned note does. Once that's over, it sounds at twice or half the pitch that it had been tuned and nudged to.
- **A note that can't move stays as it is,** and the others still move. It can't go below C2 or above E5, or onto a note that stays, since a note has only one arm. It can take the place of one that moves too. So Drone down leaves D2 and D3 where they are, but takes D3 and D4 to D2 and D3.
- **A button is disabled when it would move nothing,** and its key then does nothing.
- **A moved note goes by its new name** on the piano, the cards and the list, and its arm has that name's color. Its old key is free to be held as a new note.
- **It's held as it was.** One that was kept on is still kept on, and one that a letter is holding is let go when that letter comes up.
- **Moving changes only the notes.** It flicks nothing, disturbs no ripple or knot, and never makes a still arm sound. The piano's octave and the tuning stay as they are.

## What a tug is

A pinch tugs when the hand is over two fifths of a gap to one side of the weight that it holds, and has itself moved that way. It has to be over a tenth of a gap farther that way than it was at some moment of the last second, since it came down. A gap is the distance between two arms at rest.

- **Either way** counts if the pinch has the knot. That is, the arms were clinging when it took hold, they haven't parted since, and it holds the knot's weight, any below it, or one of the three just above.
- **Otherwise, only a pull toward the arm's own side** counts. So leading one arm into another never parts them by overshooting.
- **An arm that clings on both sides** has each knot judged by itself, and one yank may part both.

## Its rules

| Rule | Proved | Only tested |
|-|-|-|
| Each held note owns exactly one arm. | No note has two arms, and no arm has two notes. Holding or letting go of one note never moves another, and a note is refused only when no arm is free. A note that's in the next chord too stays on its arm. A key that comes up lets its note go just when it's the last key holding it, and never if the note was kept on. | That the browser's keys and clicks are turned into the right notes, and that its menu lifts the letters. |
| A new note takes the free arm with the most motion. | It does, given the arms' motions, and each of those is that arm's energy. A tie goes to the left. | That the page passes it the present motions. |
| A note's wave is its own arm's outline. | The held notes make one tone each, with the wave of that note's arm. Given those tones, the synth has just one held voice for each, with that wave, and no other held voice. | That the wave has the outline's shape, that the samples follow the wave, and that the page keeps sending the synth the latest tones. |
| A note's pitch is what the tuning and its nudge give, however its arm moves. | Each held note's tone has the pitch that's worked out from the tuning and its own nudge. Once any glide is over, its voice reads at just that rate, rounded by no more than 0.0005 Hz for any pitch up to 1,000 Hz and any sample rate from 3 to 768 kHz. A new shape changes neither that rate nor the place that's being read. | The ratios and the sums that give a pitch, which are compared with a plain model for every note of every tuning. That the sound repeats at that pitch while an arm is touched or clings. |
| A retuned note glides. | Given new tones, no voice's pitch jumps. A held note whose pitch has changed starts a full glide from where it is, and one whose pitch hasn't is undisturbed. A glide never turns back or overshoots, and ends in a fixed number of samples. A new note doesn't glide, and nor does one that has been let go. | That a glide takes half a second, is even, and has no click or gap. That a note which is let go and at once held again reaches the synth as a new one. |
| A nudge belongs to one held note. | Nudging changes that note's nudge and no other, and moves no note. A nudge lasts for as long as its note is held, whatever the keys and chords do. A free arm has none, and a new note starts with none. | That the list's controls nudge their own note. That tuning and nudging disturb no ripple or knot, and that a chord sets the root. |
| The drone moves by an octave. | Each held note goes just an octave on its own arm, with its nudge, unless that's below C2, above E5 or onto a note that stays. Then it stays. None is lost or added. A letter goes on holding the note on the same arm, and a note that was kept on still is. The check that disables a button is true just when a move would change nothing. A moved note keeps its voice, so what's proved about glides and silence holds for it too. | That the new pitch is twice or half the old. That the buttons and keys move the right way, once for each press. That moving disturbs no ripple or knot, and leaves the piano's octave and the tuning alone. The names and colors that are shown. |
| The list has the held notes. | It has each one once, in the order of the piano's keys, with its own ratio, nudge and pitch, and no others. | What's drawn from that. |
| A straight, still arm is silent. | An arm with no motion is straight, and its wave is zero throughout just when it's straight. A voice blends into a new wave in a fixed number of samples, however often that wave is sent again. Once it has blended into a zero wave, or if it started on one, it adds nothing to the synth's output, however it's retuned. | That a blend takes 40 ms, that a note that's let go fades out, and what happens between the synth and the loudspeakers. An echo rings on for up to four seconds. |
| An untouched ripple always dies down. | At each tick, the squid loses at least a fixed share of its motion, clinging or not, and so does each arm that clings to none. In the end exactly none is left. | That ticks go on, even in a hidden tab, and how many seconds it all takes. That ripples die down under one pinch that keeps still, on clinging arms too. |
| Arms that touch can cling. | Two arms start to cling only at a place where their lower parts meet or cross, or when they're joined, which brings them together. If they meet at a tick they always do, unless they're shy after a tug. | How long they're shy, that leading them together ends it, and how much of a ripple they trade. |
| Arms cling until a tug separates them. | A pinch parts a pair just when it's a tug, given where the hand has been in the last second and which knots it has. A new pinch has just the knots described above, and once a pair has parted, that pinch can only tug it toward the arm's own side. A hand that has spent that second within a tenth of a gap of where it is parts nothing. Time, joining, the other tools and the fish never do by themselves, and nothing else on the page tugs but the link between two cards. After every tick, arms that were clinging are together at their knot, to within about a millionth of that gap. | That the pointer's place is turned into the right pull, that the hand remembers just its last second, and that it keeps a knot for as long as that lasts. That a yank is about as easy either way, that a gentle pull isn't one, and that the arms stay apart afterward. That the knot is drawn closed. A touch can open it until the next tick, which is 10 ms away. |

It's also proved that no touch leaves the arm that it touches with more than a set amount of motion. That holds because each touch checks, and scales the arm down until it's under the limit. An arm that's fed by the ones that it clings to can gather more.

The proofs are about calls that return, so they don't rule out a panic, such as an overflow. Ranges, such as that of a flick's strength, are checked as the page runs wherever they aren't proved.

The drawing, the gestures, the layout and the alert for a browser that won't start its sound are only tested. Most tests of the page need Chromium. So do the scripts in test/, which play the built page in it, measure its real output and its pitches, break its audio in five ways, right-click a disabled button, and imitate a long press. They're skipped without it. The sound has been measured, but nobody has tuned it by ear.

## What the brief left open

- **One sweep flicks each arm once.** To flick one the same way again, draw back by a quarter of a gap.
- **Motion is energy,** in the springs as well as the weights, so an arm that's held bent has some. In a tie, the leftmost arm is taken.
- **The outline is read down the arm and back up.** Read one way only, a traveling ripple bends the pitch.
- **A straight arm is silent even if it leans,** so two clinging arms can come to rest together.
- **Two arms cling at one place.** After a tug they won't cling for eight seconds, unless you lead them together. The rest of the yank that parted a knot doesn't count as leading, until the hand has rested for a second or turned back.
- **A still pinch calms a tangle,** which is a row of arms that cling at different heights. Their ripples die sooner while it's there, since it would otherwise feed them.
- **The list is in the order of the piano's keys,** even where nudges take two neighbors past each other, so a row doesn't move while you nudge it. It keeps room for eight notes, so that the page never changes height.
- **A note that's let go during a glide** fades at the pitch that it had reached. If it's held again at another pitch while it fades, both are heard.
- **A moved note keeps its row in the list,** and the focus if it has it, so the arrow keys go on nudging the same note.
- **A move isn't always undone by the opposite one,** since a note that stayed for the first may move with the second.
- **Tabs share one tuning,** as they share the sliders. So a chord in one tab sets the root in the others.
- **If the browser won't start the sound,** the page says so. Where it only refused, as a phone does during a call, the next click or key tries again.

## Its limits

- **Only neighbors cling, by their lower parts.** Other arms pass through each other.
- **A ninth note is refused,** and the page says so. It takes no other note's arm.
- **The echo starts at 40 of 100.** A still arm adds no sound, but the echo of its earlier sound rings on for up to four seconds.
- **The keyboard doesn't do all that a pointer can.** A card touches its arm at a random place, always to the right and at one strength. It can't hold a pinch, stroke just part of an arm, choose where a knot goes, or dismiss the hint to sweep. The piano's letters are those of a QWERTY keyboard, whatever the layout.
- **Two still fingers** on one arm, or on arms that cling, can in rare places keep a ripple going between them. The rule that ripples die down under a still hand covers one hand.

## The code

It's all in site/src.

| Part | Files |
|-|-|
| The rules, which have no vars or views | `holds`, `piano`, `springs`, `arm`, `touches`, `squid`, `wave`, `tuning`, `listing`, `tones`, `glide`, `synth` |
| Notes and gestures, which have none either | `notes`, `keys`, `chords`, `stage`, `hand`, `fish` |
| The state | `sea`, `player`, `speaker` |
| The views | `app`, `scene` with `paint_*`, `cards`, `hint`, `keyboard`, `toolbox`, `water`, `tuner`, `held_list` |

The page uses Stet's look, icons, tooltips and data table. It leaves widgets/shortcuts, since a piano needs to hear keys come up and goes by their places and not their letters. It leaves extra/gestures, which merges fingers into one pan or zoom, where here each finger touches an arm of its own. It leaves the select in widgets/menus for plain radio buttons, since a select takes the piano's letters to find its options.
