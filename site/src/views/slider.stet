import browser
import ../rules/shape { Point }
import ../taps

// A finger has to go this many pixels before its direction means anything.
const least_travel = 6.0

// Where a finger came down on a slider, and the amount that's there, if that would be a change.
data Landing { place: Point, may_be_tap: Bool, amount: Int? = none }

// What a finger on a slider is doing. One that's `passing` isn't meant for it.
type Finger = landed(Landing) | sliding | passing

// A labeled slider for a whole number, which shows its value.
pub view Slider(
  label: Str,
  amount: Int,
  least: Int,
  most: Int,
  on.slide: Int,
  unit: Str = "g",
  step: Int = 1,
) {
  var finger: Finger? = none

  // Chromium moves the handle as soon as a finger lands, though the finger may be about to scroll.
  // So the handle is put back until the finger has slid sideways, or lifted.
  fn move_handle(to: Int, event: Event?) {
    if @finger is none or @finger == :sliding {
      on.slide(to)
      return
    }

    if edit @finger is some(:landed(landing)) { landing.amount = to }
    if event?.target?.as<HTMLInputElement>() is some(input) { input.value = "{amount}" }
  }

  fn lift(place: Point) {
    last = @finger.take() else return
    if last.tapped(place) is some(to) { on.slide(to) }
  }

  fn follow_fingers(input: HTMLInputElement) {
    input.on_touchstart(event => @finger = Finger(event))
    input.on_touchmove(event => @finger = @finger?.moved_to(place_of(event)), passive: true)
    input.on_touchend(event => lift(place_of(event)))
    input.on_touchcancel(_ => @finger = none)
  }

  <div class="slider">
    <span>{label}</span>
    <input
      type="range"
      aria-label={label}
      aria-valuetext="{amount} {unit}"
      min={least}
      max={most}
      step={step}
      value={amount}
      on.mount={follow_fingers(element)}
      on.input={move_handle(value, browser.event_of(event.handle))}
    />
    <b>"{amount} {unit}"</b>
  </div>
}

fn place_of(event: TouchEvent) -> Point {
  touch = event.changed_touches[0]
  Point { x: touch.client_x, y: touch.client_y }
}

fn Finger.new(start: TouchEvent) -> Finger {
  place = place_of(start)
  if taps.is_second(place) { return :passing }

  // A touch can't be canceled if it catches a page that's still scrolling.
  :landed(Landing { place, may_be_tap: start.cancelable })
}

// The way that it sets off holds until it lifts, as it does for the browser.
fn Finger.moved_to(self, place: Point) -> Finger {
  :landed(landing) = self else return self
  (across, along) = ((place.x - landing.place.x).abs(), (place.y - landing.place.y).abs())
  if max(across, along) < least_travel { return self }
  if across > along { :sliding } else { :passing }
}

// The amount that it tapped, if it lifts here. A browser doesn't report the smallest moves, so this
// may be the first sign of a swipe.
fn Finger.tapped(self, place: Point) -> Int? {
  :landed(landing) = self else return none
  if landing.may_be_tap and @moved_to(place) != :passing { landing.amount } else { none }
}
