# The Squid’s Long Arms

A drone instrument in a web page. Each note that you hold takes one of a bigfin squid's eight arms. The arm is a chain of 48 weights and springs that ripples slowly enough to watch, and its outline, read hundreds of times a second, is the note's sound wave.

It's written in Stet, whose pages are experimental. It has only been tried in Chromium.

    stet run --watch    # serves it at http://127.0.0.1:8080, and needs Node 22.15 or later
    stet prove
    stet test --scripts
    stet release        # writes the site to site/dist, which needs https or localhost for its sound

## Questions for the owner

1. **Should a sharp pull part two arms whichever way it goes?** Now only pulling the left arm left, or the right arm right, is a tug, so that an arm can be pushed into its partner. But at the knot you can't see which arm you have, and below it the two have crossed, so pulling a tail away from the other does nothing. The alternative is that a hand which takes hold at or below the knot tugs either way.
2. **Should a tug need a moving hand?** Now it only needs the hand to be two fifths of a gap from its weight. So pressing well beside an arm parts it, and so can a join that swings it out from under a still finger.
3. **Should any two arms that touch cling?** The brief says that they can. Now only neighbors' lower parts do, and others pass through each other.
4. **Should a ninth note take an arm from another?** Now it's refused, and the page says so, since the other note would be left held without one.
5. **Should the echo start at zero?** Now a still arm adds no sound, but the echo of its earlier sound rings on for up to four seconds.
6. **Does the keyboard need all that a pointer can do?** A card touches its arm at a random place, always to the right and at one strength. It can't hold a pinch, stroke just part of an arm, choose where a knot goes, or dismiss the hint to sweep. The piano's letters are those of a QWERTY keyboard, whatever the layout.

## Playing it

Press **Start a drone**, and sweep across the glowing arms.

- **Notes.** A click on the piano keeps a note on until the next click. The letters from A to ; hold notes while they're down, or turn them on and off with Shift. A letter alone leaves a note on if it's kept on already. Z and X change the octave. Escape lets go of every note, unless it's closing a tooltip.
- **Touches.** Keys 1 to 4 choose **Flick**, **Stroke**, **Pinch** or **Stiffen**. Several fingers work at once.
- **Clinging.** Two neighbors cling if their lower halves touch, and then trade ripples. To part them, pinch one above the knot and pull it sharply toward its own side.
- **Cards.** The card below each arm shows its note and one cycle of its wave. Pressing it uses the chosen tool on that arm, and the link between two cards joins or parts their arms, so each tool can be used without a pointer.
- **Lanternfish,** if you let them in, brush the arms and keep a drone going by themselves.
- **The sliders** are remembered for your next visit.

## Its rules

| Rule | Proved | Only tested |
|-|-|-|
| Each held note owns exactly one arm. | No note has two arms, and no arm has two notes. Holding or letting go of one note never moves another, and a note is refused only when no arm is free. A note that's in the next chord too stays on its arm. A key that comes up lets its note go just when it's the last key holding it, and never if the note was kept on. | That the browser's keys and clicks are turned into the right notes. |
| A new note takes the free arm with the most motion. | It does, given the arms' motions, and each of those is that arm's energy. A tie goes to the left. | That the page passes it the present motions. |
| A note's wave is its own arm's outline. | The held notes make one tone each, with the wave of that note's arm. Given those tones, the synth has just one held voice for each, with that wave, and no other held voice. | That the wave has the outline's shape, that the samples follow the wave, and that the page keeps sending the synth the latest tones. |
| A note's pitch stays fixed. | The rate at which a voice reads its wave depends only on its note. A new shape changes neither that rate nor the place that's being read. | That the rate is each note's true pitch, and that the sound repeats at that pitch while an arm is touched. |
| A straight, still arm is silent. | An arm with no motion is straight, and its wave is zero throughout just when it's straight. A voice glides to a new wave in a fixed number of samples, however often that wave is sent again. Once it has glided to a zero wave, or if it started on one, it adds nothing to the synth's output. | That a glide takes 40 ms, that a note that's let go fades out, and what happens between the synth and the loudspeakers. An echo rings on for up to four seconds. |
| An untouched ripple always dies down. | At each tick, the squid loses at least a fixed share of its motion, clinging or not, and so does each arm that clings to none. In the end exactly none is left. | That ticks go on, even in a hidden tab, and how many seconds it all takes. That a pinch which keeps still doesn't build ripples up. |
| Arms that touch can cling. | Two arms start to cling only at a place where their lower parts meet or cross, or when they're joined, which brings them together. If they meet at a tick they always do, unless they're shy after a tug. | How long they're shy, that leading them together ends it, and how much of a ripple they trade. |
| Arms cling until a tug separates them. | A pinching hand parts a pair just when it's to the left of the left arm that it holds, or to the right of the right one, by over two fifths of the gap between arms. Time, joining, the other tools and the fish never do by themselves, and nothing else on the page tugs but the link between two cards. After every tick, arms that were clinging are together at their knot, to within about a millionth of that gap. | That the pointer's place is turned into the right pull, and that the knot is drawn closed. A touch can open it until the next tick, which is 10 ms away. |

It's also proved that no touch leaves the arm that it touches with more than a set amount of motion. That holds because each touch checks, and scales the arm down until it's under the limit. An arm that's fed by the ones that it clings to can gather more.

The proofs are about calls that return, so they don't rule out a panic, such as an overflow. Ranges, such as that of a flick's strength, are checked as the page runs wherever they aren't proved.

The drawing, the gestures, the layout and the alert for a browser that won't start its sound are only tested. Most tests of the page need Chromium. So do the scripts in test/, which play the built page in it, measure its real output, break its audio in five ways, and imitate a finger's long press. They're skipped without it. The sound has been measured, but nobody has tuned it by ear.

## What the brief left open

- **One sweep flicks each arm once.** To flick one the same way again, draw back by a quarter of a gap.
- **Motion is energy,** in the springs as well as the weights, so an arm that's held bent has some. In a tie, the leftmost arm is taken.
- **The outline is read down the arm and back up.** Read one way only, a traveling ripple bends the pitch.
- **A straight arm is silent even if it leans,** so two clinging arms can come to rest together.
- **Two arms cling at one place.** After a tug they won't cling for eight seconds, unless you lead them together.
- **If the browser won't start the sound,** the page says so. Where it only refused, as a phone does during a call, the next click or key tries again.

## The code

It's all in site/src.

| Part | Files |
|-|-|
| The rules, which have no vars or views | `holds`, `piano`, `springs`, `arm`, `touches`, `squid`, `wave`, `tones`, `synth` |
| Notes and gestures, which have none either | `notes`, `keys`, `chords`, `stage`, `hand`, `fish` |
| The state | `sea`, `player`, `speaker` |
| The views | `app`, `scene` with `paint_*`, `cards`, `hint`, `keyboard`, `toolbox`, `water` |

The page uses Stet's look, icons and tooltips. It leaves widgets/shortcuts, since a piano needs to hear keys come up and goes by their places and not their letters. It leaves extra/gestures, which merges fingers into one pan or zoom, where here each finger touches an arm of its own.
