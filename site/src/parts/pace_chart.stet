// A promise's count over the life of its grant, beside the straight line to its target.
import ../rules/pace { Pace }
import ../rules/progress { Step }

const width = 300
const height = 120

pub view PaceChart(pace: Pace, steps: List<Step>, label: Text) {
  top = max(pace.target, pace.count)
  today = across(pace, pace.span.gone)

  // Help that was given today is drawn on today's line, and not at the day's end.
  line = steps.map(step => "H{min(across(pace, step.day), today)}V{up(step.count, top)}").join("")
  outline = "M0 {height}{line}H{today}"

  <svg class="pace-chart" viewBox="-6 -8 312 134" role="img" aria-label={label}>
    <path class="axis" d="M0 {height}H{width}"/>
    <path class="area" d="{outline}V{height}Z"/>
    <path class="plan" d="M0 {height}L{width} {up(pace.target, top)}"/>
    if pace.shortfall() > 0 {
      <path class="gap" d="M{today} {up(pace.count, top)}V{up(pace.due(), top)}"/>
    }
    <path class="done" d={outline}/>
    <circle class="goal" cx={width} cy={up(pace.target, top)} r="4"/>
    <circle class="now" cx={today} cy={up(pace.count, top)} r="4"/>
  </svg>
}

fn across(pace: Pace, day: Int) -> Int { day * width / pace.span.total }

fn up(count: Int, top: Int) -> Int { height - count * height / top }
