// Where things go on the lead chart, in the units of its viewBox.
import ../night/evening { Point }
import ../rules/call { Minute }

pub const left = 34.0
pub const right = 354.0
pub const middle = 76.0
const half_height = 72.0

// The chart covers `minutes` across, and `ballots` to each side of a tie.
pub data Scale { minutes: Minute, ballots: Int }

pub fn Scale.x(self, minute: Minute) -> F64 { left + (right - left) * F64(minute) / F64(@minutes) }

// Heights are square roots, so that a lead of a few hundred shows beside tens of thousands out.
pub fn Scale.y(self, ballots: Int) -> F64 {
  distance = half_height * (F64(ballots.abs()) / F64(@ballots)).sqrt()
  if ballots > 0 { middle - distance } else { middle + distance }
}

// Returns the corners of a line that holds each point's value until the next, or until `now`.
fn Scale.steps(self, trail: [Point], now: Minute, value: fn(Point) -> Int) -> List<Text> {
  var corners = List<Text>()
  for i, point in trail {
    until = trail.get(i + 1)?.minute else now
    y = @y(value(point)).to_fixed(1)
    for minute in [point.minute, until] { corners.push("{@x(minute).to_fixed(1)},{y}") }
  }

  corners
}

pub fn Scale.lead_line(self, trail: [Point], now: Minute) -> Text {
  @steps(trail, now, point => point.harbor_lead).join(" ")
}

// Returns the outline of the band within which a lead could still be overturned.
pub fn Scale.band(self, trail: [Point], now: Minute) -> Text {
  top = @steps(trail, now, point => point.out)
  bottom = @steps(trail, now, point => -point.out)
  (top + bottom.reversed()).join(" ")
}

test "the line follows Harbor's lead, and the band what's out" {
  scale = Scale { minutes: 320, ballots: 3600 }
  trail = [
    Point { minute: 0, harbor_lead: 0, out: 3600, is_certain: false },
    Point { minute: 10, harbor_lead: -100, out: 900, is_certain: false },
  ]
  expect scale.lead_line(trail, 30) == "34.0,76.0 44.0,76.0 44.0,88.0 64.0,88.0"
  expect scale.band(trail, 30)
    == "34.0,4.0 44.0,4.0 44.0,40.0 64.0,40.0 64.0,112.0 44.0,112.0 44.0,148.0 34.0,148.0"
}
