// The squid as it is now, and the passing of time.
import ./fish { Fish }
import ./hand { Hand, Tool }
import ./holds { ArmIndex }
import ./squid { Pair, Squid, tick_length }
import ./stage { Point, Stage }
import ./touches
import ./water
import ./wave

// After a longer gap than this, such as a laptop's sleep, the squid carries on from where it was.
const longest_gap = 3s

pub var animal = just_arrived()
pub var area = Stage { width: 950.0, height: 800.0 }

pub var tool = Tool.flick
pub var has_been_touched = false

// The fingers that are down, and the mouse while its button is, by their pointers' ids.
pub var hands = Map<Int, Hand>()

pub var are_fish_welcome = false
pub var shoal = List<Fish>()

pub live motions = @animal.motions()
pub live waves = @animal.arms.map(limb => wave.of(limb.outline()))

// How far the squid has been moved, on the monotonic clock.
var moved_until = Clock.monotonic()

// The squid has just swum into view, so the first note has a ripple to play.
fn just_arrived() -> Squid {
  var arrived = Squid()
  for index, strength in [0.5, 0.8, 0.6, 1.0, 0.7, 0.9, 0.65, 0.55] {
    touches.flick(edit arrived.arms[index], 8 + index * 13 % 31, strength)
  }

  touches.stroke(edit arrived.arms[5], 4, 24)
  arrived.leave_alone(60, water.Settings {}.linger)
  arrived
}

pub fn resize(width: F64, height: F64) { @area = Stage { width, height } }

pub fn choose(chosen: Tool) { @tool = chosen }

// A hand keeps the tool that it came down with.
pub fn press(id: Int, at: Point, seconds: F64) {
  var pressing = Hand(@tool, at, seconds)
  pressing.press(edit @animal, @area)
  @hands[id] = pressing
  @has_been_touched = true
}

pub fn move(id: Int, to: Point, seconds: F64) {
  if edit @hands.get(id) is some(moving) { moving.move(edit @animal, @area, to, seconds) }
}

// Some browsers round a touch's place to whole pixels.
pub fn has_hand_at(point: Point) -> Bool { @hands.any((_, it) => it.at.distance_to(point) < 2.0) }

pub fn lift(id: Int) { @hands.swap_remove(id) }

pub fn lift_all() { @hands.clear() }

// Each place on an arm gives a different tone, so this doesn't always touch the same one.
pub fn use_on(index: ArmIndex, used: Tool) {
  used.use_on(edit @animal.arms[index], 12 + Random.below(24))
}

pub fn toggle_cling(pair: Pair) {
  if @animal.is_clinging(pair) { @animal.tug(pair) } else { @animal.join(pair) }
}

pub fn welcome_fish(are_welcome: Bool) { @are_fish_welcome = are_welcome }

task send_fish {
  run while @are_fish_welcome

  loop {
    // Without this, a quick hand on the switch could fill the sea.
    if @shoal.size < 3 {
      @shoal.push(Fish(Random.below(2) == 0, F64(42 + Random.below(30)) / 100.0))
    }

    await sleep(5s + 1s * Random.below(6))
  }
}

// Moves everything on to the present.
pub fn catch_up() {
  now = Clock.monotonic()
  if now - @moved_until > longest_gap { @moved_until = now - longest_gap }
  while now - @moved_until >= tick_length {
    tick()
    @moved_until += tick_length
  }
}

fn tick() {
  for _, edit holding in @hands { holding.keep_hold(edit @animal, @area) }
  for edit swimmer in @shoal { swimmer.tick(edit @animal, @area) }

  @shoal.retain(swimmer => swimmer.progress() < 1.0)
  @animal.tick(water.settings.linger)
}

// A hidden tab gets no frames, and its ripples still have to die down.
task keep_time {
  loop {
    await sleep(1s)
    catch_up()
  }
}
