// The lead through the night, inside the narrowing band of ballots that could remain.
import ../night/evening { Point }
import ../rules/call { Minute }
import ../rules/race { Race }
import ./plot { Scale }
import ./words { clock_time, lead_line, party_class }

// Most nights are over by 1:20 AM.
const usual_night = 320

pub view LeadChart(race: Race, trail: [Point], now: Minute) {
  live scale = Scale { minutes: max(usual_night, now), ballots: trail[0].out }

  <section class="chart {party_class(race.count.leader())}">
    <h3 class="eyebrow">"The lead, and what's out"</h3>
    <svg
      viewBox="0 0 360 166"
      role="img"
      aria-label="The lead through the night. Now: {lead_line(race)}"
    >
      <polygon class="band" points={@scale.band(trail, now)}/>
      <Axes scale={@scale}/>
      <text class="side harbor" x={plot.right} y="12">"{race.candidate(:harbor)} ↑"</text>
      <text class="side upland" x={plot.right} y="146">"{race.candidate(:upland)} ↓"</text>
      if race.call is some(made) {
        <line class="call" x1={@scale.x(made.minute)} x2={@scale.x(made.minute)} y1="18" y2="134"/>
        <text class="call-label" x={@scale.x(made.minute) - 4.0} y="26">"Your call"</text>
      }
      <polyline class="lead" points={@scale.lead_line(trail, now)}/>
      <circle cx={@scale.x(now)} cy={@scale.y(race.count.lead(:harbor))} r="4.5"/>
    </svg>
    <p>
      "The gray is the ballots that could remain. A lead inside it can still be overturned."
      if race.count.rests_on_doubt() { " So can this one, until a suspicious report is checked." }
      " The scale is stretched near a tie, so that a small lead shows."
    </p>
  </section>
}

view Axes(scale: Scale) {
  <g>
    for thousands in [-10, -2, 0, 2, 10] {
      y = scale.y(thousands * 1000)
      <line class="grid" class.tie={thousands == 0} x1={plot.left} x2={plot.right} y1={y} y2={y}/>
      <text x={plot.left - 5.0} y={y + 3.0}>
        if thousands == 0 { "Tie" } else { "+{thousands.abs()}k" }
      </text>
    }
    for minute in [60, 180, 300] {
      <text class="hour" x={scale.x(minute)} y="163">{clock_time(minute)}</text>
    }
  </g>
}
