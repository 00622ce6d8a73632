// A finger's hold on a slider, which keeps the browser from setting it until the finger means to.
import browser

pub type Grip {
  slider: HTMLInputElement,
  // What the slider said before the browser had its say.
  kept: Text,
  // What the browser would have set it to, which waits to see if this is a tap.
  offered: Text? = none,
}

// This is none unless the touch is on a slider.
pub fn Grip.of(touch: Touch) -> Grip? {
  slider = try touch.target.as<HTMLInputElement>()
  if slider.matches("[type=range]") { Grip { slider, kept: slider.value } } else { none }
}

// Something else, such as a key or another finger, may have set the slider since this one landed.
pub fn Grip.keep_value(edit self) { @kept = @slider.value }

// Undoes the browser's change to this slider, and keeps the page from hearing of it.
pub fn Grip.hold_back(edit self, input: Event) {
  if not @slider.is_same_node(input.target_element) { return }
  input.stop_propagation()
  @offered = @slider.value
  @slider.value = @kept
}

pub fn Grip.accept_offer(self) {
  if @offered is some(amount) { set(@slider, amount) }
}

pub fn Grip.restore_value(self) { set(@slider, @kept) }

// Sending an event needs browser.Navigation, since some events follow links. This one doesn't.
action set(slider: HTMLInputElement, amount: Text) {
  queue if running

  slider.value = amount
  _ = await slider.dispatch_event(Event("input", bubbles: true))
}
