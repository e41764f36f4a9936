// A line for each group, which falls wherever its players stop getting further.
import ../rules/progress { Milestone }
import ../rules/runs { Run }
import ../state/lab
import ./layout { Point }

const width = 860.0
const height = 290.0
const left = 78.0
const right = 800.0
const top = 14.0
const bottom = 214.0
const longest_label = 20
const most_labels = 16

// The colors come round again after this many groups.
const color_count = 6

pub fn color_of(run: Run) -> HtmlName {
  "series-{(Int(run.plan.number) + color_count - 1) % color_count}"
}

// Place 0 is the start, and the milestones follow it.
fn x_of(place: Int, milestone_count: Int) -> F64 {
  (left + (right - left) * F64(place) / F64(milestone_count)).round_to(1)
}

fn y_of(share: F64) -> F64 { (bottom - (bottom - top) * share).round_to(1) }

fn line_of(run: Run, milestones: [Milestone]) -> List<Point> {
  var points: List<Point> = [Point { x: left, y: top }]
  for i, milestone in milestones {
    solved = progress.count_solved(run.group, milestone.name) else continue
    points.push(Point {
      x: x_of(i + 1, milestones.size),
      y: y_of(F64(solved) / F64(run.plan.size)),
    })
  }

  points
}

fn shortened(name: Str) -> Text {
  if name.char_count() <= longest_label { name } else { "{name.first_chars(longest_label - 1)}…" }
}

pub view Funnel(milestones: [Milestone]) {
  <svg
    viewBox="0 0 {width} {height}"
    role="img"
    aria-label="The share of each group that solved each puzzle. The table below has the figures."
  >
    for quarter in 0..=4 {
      y = y_of(F64(quarter) / 4.0)
      <line x1={left} x2={right} y1={y} y2={y}/>
      <text x={left - 12.0} y={y + 4.0} text-anchor="end">"{quarter * 25}%"</text>
    }
    for i, milestone in milestones {
      // In a long game only some are named, counting back from the goal.
      if (milestones.size - 1 - i) % milestones.size.ceil_div(most_labels) != 0 { continue }
      x = x_of(i + 1, milestones.size)
      <line x1={x} x2={x} y1={top} y2={bottom + 5.0}/>
      <text
        class="milestone"
        text-anchor="end"
        transform="translate({x + 4.0} {bottom + 18.0}) rotate(-24)"
      >
        {shortened(milestone.name)}
      </text>
    }
    for run in lab.runs key run.plan.number {
      points = line_of(run, milestones)
      <g class="series {color_of(run)}">
        <polyline points={points.map(point => "{point.x},{point.y}").join(" ")}/>
        for i, point in points key i { <circle cx={point.x} cy={point.y} r="4"/> }
      </g>
    }
  </svg>
}

test "a long label keeps as many letters in any alphabet" {
  letter = each("a", "я", "灯")
  expect shortened(letter.repeat(20)) == letter.repeat(20)
  expect shortened(letter.repeat(21)) == letter.repeat(19) + "…"
}
