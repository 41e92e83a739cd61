// Keeps the second half of a double tap from reaching what was behind a dialog. Stet's own guard
// isn't enough for a finger, which can still move a slider, open a select or land a little aside.
import browser
import page
import ./rules/shape { Point }

// How soon after a tap, and how near it, another is taken for its second half.
const within = 500ms
const within_pixels = 100.0

var is_by_finger = false

// Where an open dialog has just been tapped.
var first_tap: Point? = none

// Whether a press here repeats the tap that closed a dialog.
pub fn is_second(place: Point) -> Bool {
  first = @first_tap else return false
  @is_by_finger and place.distance(first) < within_pixels and not is_dialog_open()
}

// A tap comes to most controls as a mousedown and a click. A slider hears the finger itself, so it
// has to ask `is_second`.
pub fn drop_second_taps(whole_page: HTMLElement) {
  whole_page.on_pointerdown(event => @is_by_finger = event.pointer_type != "mouse", capture: true)
  whole_page.on_mousedown(event => drop_if_second(event), capture: true)
  whole_page.on_click(event => hear_click(event), capture: true)
}

// This hears a click before its control does. A tap in an open dialog may be about to close it, so
// it could be a first half. Only a tap that comes once the dialog has gone can be a second.
fn hear_click(event: MouseEvent) {
  if @is_by_finger and is_dialog_open() { remember(place_of(event)) } else { drop_if_second(event) }
}

fn drop_if_second(event: MouseEvent) {
  if is_second(place_of(event)) {
    event.prevent_default()
    event.stop_propagation()
  }
}

action remember(tap: Point) {
  restart if running

  @first_tap = tap

  // The time counts from the end of this tap's work, since a bake can keep the next one waiting.
  await sleep(1ms)
  await sleep(within)
  @first_tap = none
}

fn is_dialog_open() -> Bool { page.exists("dialog[open]") }

fn place_of(event: MouseEvent) -> Point { Point { x: event.client_x, y: event.client_y } }
