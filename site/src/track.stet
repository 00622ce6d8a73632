// Tells a finger's tap from a sideways drag, and both from a scroll.
import ./stage { Point }

// A finger that taps may slip by this many pixels. Chromium allows a lone one as much.
const slip = 15.0

// What a finger is doing, as far as can be told so far.
pub type Course =
  | tap
  // It's still near where it landed, but lifting it will press nothing.
  | no_tap
  | drag
  // The browser has made a scroll of its drag, and that drag has yet to be taken back.
  | overruled_drag
  | scroll

// A finger that scrolls moves over the screen, and one that the page scrolls under, over the page.
pub data Place { on_screen: Point, on_page: Point }

// Where one finger landed, and what its moves since then amount to.
pub type Track { landed: Place, pub readonly course: Course }
  // A finger that has scrolled, or stopped being a tap, doesn't undo that by coming back.
  claim every method {
    (old @course != :scroll or @course == :scroll)
      and (old @course != :overruled_drag or @course is :overruled_drag | :scroll)
      and (old @course == :tap or @course != :tap)
  }

pub fn Track.new(landed: Place) -> Track { Track { landed, course: :tap } }

pub fn Track.move(edit self, to: Place) {
  // It's still a tap just while it's near where it landed, on both the screen and the page.
  claim (@course == :tap) == (old @course == :tap and is_near(old @landed, to))

  // One that has gone as far up or down as across doesn't start a drag.
  spec from = old @landed.on_screen
  claim if (to.on_screen.y - from.y).abs() >= (to.on_screen.x - from.x).abs() {
    @course != :drag or old @course == :drag
  }

  if @course is not :tap | :no_tap or is_near(@landed, to) { return }
  is_drag =
    is_sideways(@landed.on_screen, to.on_screen) and is_sideways(@landed.on_page, to.on_page)
  @course = if is_drag { :drag } else { :scroll }
}

pub fn Track.rule_out_tap(edit self) {
  claim @course != :tap

  if @course == :tap { @course = :no_tap }
}

// The browser is taking over to scroll.
pub fn Track.scroll(edit self) {
  claim @course == if old @course is :drag | :overruled_drag { :overruled_drag } else { :scroll }

  @course = if @has_drag() { :overruled_drag } else { :scroll }
}

// Whether it has made a drag that hasn't been taken back.
pub fn Track.has_drag(self) -> Bool { @course is :drag | :overruled_drag }

pub fn Track.take_back_drag(edit self) {
  claim @course == :scroll

  @course = :scroll
}

fn is_near(a: Place, b: Place) -> Bool {
  a.on_screen.distance_to(b.on_screen) <= slip and a.on_page.distance_to(b.on_page) <= slip
}

fn is_sideways(from: Point, to: Point) -> Bool { (to.x - from.x).abs() > (to.y - from.y).abs() }
