# The Squid’s Long Arms

A drone instrument in a web page. Each note that you hold takes one of a bigfin squid's eight arms. The arm is a chain of 48 weights and springs that ripples slowly enough to watch, and its outline, read hundreds of times a second, is the note's sound wave.

It's written in Stet, whose pages are experimental. It has only been tried in Chromium.

    stet run --watch    # serves it at http://127.0.0.1:8080, and needs Node 22.15 or later
    stet prove
    stet test --scripts
    stet release        # writes the site to site/dist, which needs https or localhost for its sound

## Playing it

Press **Start a drone**, and sweep across the glowing arms.

- **Notes.** A click on the piano keeps a note on until the next click. The letters from A to ; hold notes while they're down, or keep them on with Shift. Z and X change the octave, and Escape lets go of everything.
- **Touches.** Keys 1 to 4 choose **Flick**, **Stroke**, **Pinch** or **Stiffen**. Several fingers work at once.
- **Clinging.** Two neighbors cling if their lower halves touch, and then trade ripples. Pinch one and pull sharply to part them.
- **Cards.** The card below each arm shows its note and one cycle of its wave. Pressing it uses the chosen tool on that arm, and the link between two cards joins or parts their arms, so none of this needs a pointer.
- **Lanternfish,** if you let them in, brush the arms and keep a drone going by themselves.
- **The sliders** are remembered for your next visit.

## Its rules

| Rule | Proved | Only tested |
|-|-|-|
| Each held note owns exactly one arm. | No note has two arms, and no arm has two notes. Holding or letting go of one note never moves another, and a note is refused only when no arm is free. | That keys and clicks hold and let go of the right notes. |
| A new note takes the free arm with the most motion. | It does, given the arms' motions, and each of those is that arm's energy. | That the page passes it the present motions. |
| A note's pitch stays fixed. | The rate at which a voice reads its wave depends only on its note. A new shape changes neither that rate nor the place that's being read. | That the rate is the note's true pitch, and that the sound repeats at that pitch while an arm is touched. |
| A straight, still arm is silent. | An arm with no motion is straight. Its wave is zero throughout just when it's straight, and a voice whose waves are zero reads zero. | That each note is sent its own arm's wave, and what happens from there to the loudspeakers. An echo rings on for up to four seconds. |
| An untouched ripple always dies down. | At each tick, the squid loses at least a fixed share of its motion, clinging or not, and so does each arm that clings to none. In the end exactly none is left. | That ticks go on, even in a hidden tab, and how many seconds it all takes. |
| Arms cling until a tug separates them. | The passing of time never separates them. | When they cling, how much they trade, and what counts as a tug. |

It's also proved that no touch leaves an arm with more than a set amount of motion. That holds because each touch checks, and scales the arm down until it's under the limit.

The drawing, the gestures and the layout are only tested. test/listen.py plays the built page in Chromium and measures its real output. The sound has been measured, but nobody has tuned it by ear.

## What the brief left open

- **A ninth note is refused,** and the page says so. Taking another note's arm would leave that one held without any.
- **Motion is energy,** in the springs as well as the weights, so an arm that's held bent has some. In a tie, the leftmost arm is taken.
- **The outline is read down the arm and back up.** Read one way only, a traveling ripple bends the pitch.
- **A straight arm is silent even if it leans,** so two clinging arms can come to rest together.
- **Only neighbors cling,** at one place for each pair. After a tug they won't cling for eight seconds, unless you lead them together.

## The code

It's all in site/src.

| Part | Files |
|-|-|
| The rules, which have no vars or views | `holds`, `springs`, `arm`, `touches`, `squid`, `wave`, `synth` |
| Notes and gestures, which have none either | `notes`, `keys`, `chords`, `stage`, `hand`, `fish` |
| The state | `sea`, `player`, `speaker` |
| The views | `app`, `scene` with `paint_*`, `cards`, `hint`, `keyboard`, `toolbox`, `water` |

The page uses Stet's look, icons and tooltips. It leaves widgets/shortcuts, since a piano needs to hear keys come up and goes by their places and not their letters. It leaves extra/gestures, which merges fingers into one pan or zoom, where here each finger touches an arm of its own.
