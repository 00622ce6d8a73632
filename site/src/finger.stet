// Tells a finger's tap from a sideways drag, and both from a scroll.
import ./stage { Point }

// A finger that taps may slip by this many pixels. Chromium allows a lone one as much.
const slip = 15.0

// What a finger is doing, as far as can be told so far. One that rests hasn't moved, but lifting it
// won't be a tap.
pub type Course = tap | rest | drag | scroll

// A finger that scrolls moves over the screen, and one that the page scrolls under, over the page.
pub data Place { on_screen: Point, on_page: Point }

pub type Finger { landed: Place, pub readonly course: Course }
  // A finger that has scrolled, or stopped being a tap, doesn't undo that by coming back.
  claim every method {
    (old @course != :scroll or @course == :scroll) and (old @course == :tap or @course != :tap)
  }

pub fn Finger.new(landed: Place) -> Finger { Finger { landed, course: :tap } }

pub fn Finger.move(edit self, to: Place) {
  // It's still a tap just while it's near where it landed, on both the screen and the page.
  claim (@course == :tap) == (old @course == :tap and is_near(old @landed, to))

  // One that has gone as far up or down as across doesn't start a drag.
  spec from = old @landed.on_screen
  claim if (to.on_screen.y - from.y).abs() >= (to.on_screen.x - from.x).abs() {
    @course != :drag or old @course == :drag
  }

  if @course is :drag | :scroll or is_near(@landed, to) { return }
  is_drag =
    is_sideways(@landed.on_screen, to.on_screen) and is_sideways(@landed.on_page, to.on_page)
  @course = if is_drag { :drag } else { :scroll }
}

pub fn Finger.rest(edit self) {
  claim @course != :tap

  if @course == :tap { @course = :rest }
}

pub fn Finger.scroll(edit self) {
  claim @course == :scroll

  @course = :scroll
}

fn is_near(a: Place, b: Place) -> Bool {
  a.on_screen.distance_to(b.on_screen) <= slip and a.on_page.distance_to(b.on_page) <= slip
}

fn is_sideways(from: Point, to: Point) -> Bool { (to.x - from.x).abs() > (to.y - from.y).abs() }
