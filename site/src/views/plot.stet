// One curve over a stretch of salaries. The drawing is stretched to fit, and whatever has to keep
// its shape, such as a label or a dot, is HTML that's placed over it.
import ../charts/curves { Point }
import ../charts/scale { Scale }
import ../notation { Unit, percentage, short_dollars }

pub const height_parts = 5

pub view Plot(
  points: [Point],
  across: Scale,
  up: Scale,
  unit: Unit,
  here: Point?,
  children: view(),
  ...div,
) {
  live line = points.map(point => "{across.place(point.salary)},{up.depth(point.value)}").join(" ")
  live zero = up.depth(0).clamp(0.0, 100.0)
  live area = "0,{@zero} {@line} {across.place(points.last()?.salary else 0)},{@zero}"

  <div class="plot" ...>
    for tick in up.ticks(height_parts + 1) {
      <div class="rule" class.zero={tick == 0} style.top="{up.depth(tick)}%">
        <span>
          if unit == :percent { {percentage(tick)} } else { {short_dollars(tick)} }
        </span>
      </div>
    }
    <svg viewBox="0 0 100 100" preserveAspectRatio="none" aria-hidden="true">
      <Strip class="above" top={0.0} height={@zero} line={@line} area={@area}/>
      if up.low < 0 {
        <Strip class="below" top={@zero} height={100.0 - @zero} line={@line} area={@area}/>
      }
    </svg>
    children()
    if here is some(point) {
      <span
        class="dot"
        class.losing={point.value < 0}
        style.left="{across.place(point.salary)}%"
        style.top="{up.depth(point.value).clamp(0.0, 100.0)}%"
      ></span>
    }
  </div>
}

// The part of a curve that's between two heights, so that it can change color as it crosses zero.
view Strip(top: F64, height: F64, line: Str, area: Str, ...svg) {
  <svg
    y={top}
    width="100"
    height={height}
    viewBox="0 {top} 100 {height}"
    preserveAspectRatio="none"
    ...
  >
    <polygon points={area}/>
    <polyline points={line}/>
  </svg>
}
