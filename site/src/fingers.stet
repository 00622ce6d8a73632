// Has each finger's tap press its control. A browser does that only for a finger that's alone.
//
// This goes by touch events, since once one finger has scrolled, the rest get no pointer events.
import browser
import ./finger { Finger, Place }
import ./stage { Point }

// The fingers that are down, by their touches' identifiers.
var down = Map<Int, Finger>()

// Whether two have been down at once, since the screen was last clear.
var are_several = false

pub fn follow() {
  document.on_touchstart(event => land(event), passive: false)
  document.on_touchmove(event => move(event), passive: true)
  document.on_touchend(event => lift(event), passive: false)

  // This is how the browser says that it's taking over, to scroll or zoom.
  document.on_pointercancel(_ => {
    for _, edit taken in @down { taken.scroll() }
  })

  // A long press isn't a tap.
  document.on_contextmenu(_ => {
    for _, edit resting in @down { resting.rest() }
  })
}

fn land(event: TouchEvent) {
  @are_several = event.touches.size > 1
  if not @are_several { @down.clear() }
  for touch in touches_of(event) {
    var landing = Finger(place_of(touch))

    // A first touch can't be canceled if it stops a page that's still gliding from a swipe.
    if not @are_several and not event.cancelable { landing.rest() }
    @down[touch.identifier] = landing
  }
}

fn move(event: TouchEvent) {
  for touch in touches_of(event) {
    if edit @down.get(touch.identifier) is some(moving) { moving.move(place_of(touch)) }
  }
}

fn lift(event: TouchEvent) {
  move(event)
  for touch in touches_of(event) {
    lifted = @down.swap_remove(touch.identifier) else continue
    if lifted.course != :tap or not @are_several { continue }
    control = event.target_element?.closest("button, label")?.as<HTMLElement>() else continue

    // This makes sure that no browser sends a click of its own as well.
    if event.cancelable { event.prevent_default() }
    press(control)
  }
}

action press(control: HTMLElement) {
  queue if running

  if control.is_connected { await control.click() }

  // A control acts on what it last showed, so the next has to show what this one did.
  await next_draw()
}

// Each element that's touched gets an event, and each of those lists the others' touches too.
fn touches_of(event: TouchEvent) -> List<Touch> {
  event.changed_touches.filter(touch => event.target == some(touch.target))
}

fn place_of(touch: Touch) -> Place {
  Place {
    on_screen: Point { x: touch.screen_x, y: touch.screen_y },
    on_page: Point { x: touch.page_x, y: touch.page_y },
  }
}
