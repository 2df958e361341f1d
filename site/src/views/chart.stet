// The parts that the charts share. They're drawn in HTML, so that their text keeps its size on a
// phone. Their colors are in style.css.

// The values at the bottom and the top of a chart.
pub data Axis { low: Int = 0, high: Int } where low < high

// The smallest axis that has zero and all of these values on it.
pub fn axis_for(values: [Int]) -> Axis {
  Axis { low: min(values.min() else 0, 0), high: max(values.max() else 0, 1) }
}

pub fn Axis.length(self, amount: Int) -> F64 { F64(amount) * 100.0 / F64(@high - @low) }

pub fn Axis.position(self, value: Int) -> F64 { @length(value - @low) }

pub type Ink = read | estimated | catch_up | instalment | charges | given_back | refund | last_year

// A piece of a column, which is left out unless `to` is above `from`.
pub view Block(axis: Axis, from: Int, to: Int, ink: Ink) {
  if to > from {
    <span
      class="block ink-{ink.name}"
      style.bottom="{axis.position(from)}%"
      style.height="{axis.length(to - from)}%"
    ></span>
  }
}

// A label that stands on top of a column.
pub view Figure(axis: Axis, above: Int, children: view()) {
  <span class="figure" style.bottom="{axis.position(above)}%">children()</span>
}

pub view Key(ink: Ink, children: view()) {
  <li><span class="swatch ink-{ink.name}"></span>children()</li>
}
