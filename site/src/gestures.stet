// What a mouse, a pen or a finger is doing on the sketch.
import ./state
import ./strokes { Point, Year }

// A finger draws nothing until it has shown that it isn't here to scroll or to zoom. If it is, the
// browser takes it over and cancels it.
type Gesture =
  | idle
  // A finger that's still where it landed.
  | tap(landing: PointerEvent)
  // A finger that has set off up or down, so lifting it sets nothing.
  | swipe(landing: PointerEvent)
  // Only the pointer that began a stroke can go on with it.
  | stroke(pointer: Int, last: Point)
  // The pointer of a stroke that has ended is still down, and draws no more.
  | cut_short(pointer: Int)

fn Gesture.pointer(self) -> Int? {
  match self {
    :idle => none
    :tap(landing) | :swipe(landing) => landing.id
    :stroke(pointer, _) | :cut_short(pointer) => pointer
  }
}

var latest = Gesture.idle

// Escape, Undo, a second finger and any other change all end a stroke from outside.
live gesture: Gesture = match @latest {
  :stroke(pointer, _) if not state.is_in_gesture => :cut_short(pointer)
  else => @latest
}

pub fn press(event: PointerEvent, year: Year) {
  if event.button != 0 { return }
  if event.touch { return add_finger(on_sketch: event) }
  if @gesture is not :stroke(_, _) { draw_to(event, year) }
}

// A second finger makes a pinch. Wherever it lands, it takes back a stroke or a drag, and on the
// sketch it also stops a finger that hasn't drawn yet. So the whole page calls this, after the
// sketch has had its turn.
pub fn add_finger(on_sketch: PointerEvent? = none) {
  if on_sketch is some(landing) {
    match @gesture {
      :idle | :cut_short(_) => @latest = :tap(landing)
      :tap(_) | :swipe(_) => @latest = :idle
      :stroke(_, _) => {}
    }
  }

  state.cancel_gesture()
}

pub fn follow(event: PointerEvent, year: Year) {
  if @gesture.pointer() != event.id { return }
  match @gesture {
    :stroke(_, last) => draw_to(event, year, from: last)
    :tap(landing) | :swipe(landing) => set_off(landing, event, year)
    :idle | :cut_short(_) => {}
  }
}

fn set_off(landing: PointerEvent, event: PointerEvent, year: Year) {
  match strokes.heading(event.client_x - landing.client_x, event.client_y - landing.client_y) {
    :nowhere => {}
    :up_or_down => @latest = :swipe(landing)
    :sideways => {
      draw_to(landing, year)
      draw_to(event, year, from: point_under(landing))
    }
  }
}

pub fn lift(event: PointerEvent, year: Year) {
  if @gesture.pointer() != event.id { return }
  if @gesture is :tap(landing) { draw_to(landing, year) }
  if @gesture is :stroke(_, _) { state.end_gesture() }
  @latest = :idle
}

// The browser has taken the pointer over.
pub fn interrupt(event: PointerEvent) {
  if @gesture.pointer() != event.id { return }
  if @gesture is :stroke(_, _) { state.cancel_gesture() }
  @latest = :idle
}

// Begins a stroke, or goes on with one.
fn draw_to(event: PointerEvent, year: Year, from: Point? = none) {
  to = point_under(event)
  state.continue_gesture(home => year.draw(edit home, from else to, to))
  @latest = :stroke(event.id, to)
}

fn point_under(event: PointerEvent) -> Point {
  strokes.point_at(event.x / event.width, 1.0 - event.y / event.height)
}
