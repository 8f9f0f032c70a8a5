// Draws the window's particle motion in three planes, side by side and at one scale, as SVG.
import markup
import vectors { Vec2, vec2 }
import ./analysis { Analysis }
import ./direction { Answer }
import ./motion { Motion }
import ./report

// Lengths are in pixels, from the middle of a panel. The farthest sample is `radius` away.
const radius = 130.0
const arrow_tip = 152.0
const panel_spacing = 370

// The path is drawn in this many pieces, whose colors show the time.
const shades = 24

table Plane      | title: Str         | left: Str | right: Str | bottom: Str | top: Str {
  north_east     | "North – East"     | "W"       | "E"        | "S"         | "N"
  vertical_north | "Vertical – North" | "S"       | "N"        | "Down"      | "Up"
  vertical_east  | "Vertical – East"  | "W"       | "E"        | "Down"      | "Up"
}

// SVG's y runs down the page.
fn Plane.project(self, point: Motion) -> Vec2<F64> {
  match self {
    :north_east => vec2(point.east, -point.north)
    :vertical_north => vec2(point.north, -point.up)
    :vertical_east => vec2(point.east, -point.up)
  }
}

// Adding 0 turns -0 into 0.
fn snap(point: Vec2<F64>) -> Vec2<F64> { point.map(pixels => pixels.round_to(1) + 0.0) }

// Leaves out a point that falls on the one before it, which keeps a long window's file small.
fn points_text(points: [Vec2<F64>]) -> Text {
  var snapped = points.map(point => snap(point))
  snapped.dedup()
  snapped.map(point => "{point.x},{point.y}").join(" ")
}

// Runs from dark blue at the start of the window to light green at its end.
fn color(shade: Int) -> Text {
  "hsl({250 - 130 * shade / shades},65%,{28 + 36 * shade / shades}%)"
}

// Later pieces go underneath, so that the coda doesn't hide the arrival.
fn trace(points: [Vec2<F64>]) -> List<Html> {
  var pieces = List<Html>()
  for shade in reverse 0..shades {
    first = (points.size - 1) * shade / shades
    last = (points.size - 1) * (shade + 1) / shades
    if first == last { continue }
    pieces.push("""
      <polyline stroke="{color(shade)}" points="{points_text(points[first..last + 1])}"/>
      """)
  }

  pieces
}

fn arrow_color(answer: Answer) -> Str {
  if answer is :chosen(_) { "#d1342f" } else { "#8a8f98" }
}

// A chosen source is always at the lower end of the axis. Otherwise both ends get an arrow.
fn arrows(analysis: Analysis, plane: Plane) -> List<Html> {
  answer = analysis.direction.answer
  axis = analysis.polarization.axis
  downward = if axis.up < 0.0 { axis } else { -axis }
  ends: List<Motion> = if answer is :chosen(_) { [downward] } else { [downward, -downward] }

  var drawn = List<Html>()
  for toward in ends {
    seen = plane.project(toward)
    if seen.length() < 1e-9 { continue }  // It's seen end on.
    ahead = seen / seen.length()
    (base, wing) = (ahead * (arrow_tip - 13.0), ahead.perpendicular() * 5.0)
    end = snap(base)
    drawn.push("""
      <line x2="{end.x}" y2="{end.y}" stroke="{arrow_color(answer)}" stroke-dasharray="5 4"/>
      <polygon fill="{arrow_color(answer)}" points="{points_text([ahead * arrow_tip, base + wing, base - wing])}"/>
      """)
  }

  drawn
}

fn first_motion_dot(at: Vec2<F64>) -> Html {
  center = snap(at)
  """
    <circle cx="{center.x}" cy="{center.y}" r="5" fill="#f5a623" stroke="#222"/>
    """
}

fn panel(analysis: Analysis, plane: Plane, center: Motion, reach: F64) -> Html {
  points = analysis.path.map(sample => plane.project((sample - center) / reach) * radius)
  var dot: Html = ""
  if analysis.first_motion is some(first) and first.peak.up != 0.0 {
    dot = first_motion_dot(points[analysis.window.pick - analysis.window.first + first.delay])
  }

  """
    <g transform="translate({195 + panel_spacing * Int(plane)} 275)" text-anchor="middle">
    <text y="-187" font-size="15" font-weight="bold">{plane.title}</text>
    <rect x="-160" y="-160" width="320" height="320" fill="#fbfbfd" stroke="#b8bcc4"/>
    <g fill="none" stroke="#dcdfe5">
    <path d="M-160 0H160M0 -160V160"/><circle r="{radius}"/><circle r="{radius / 2.0}"/>
    </g>
    <text x="-171" y="4">{plane.left}</text><text x="171" y="4">{plane.right}</text>
    <text y="-166">{plane.top}</text><text y="176">{plane.bottom}</text>
    <g fill="none" stroke-width="1.8" stroke-linejoin="round" stroke-linecap="round">{trace(points)}</g>
    {arrows(analysis, plane)}{dot}
    </g>

    """
}

fn legend(analysis: Analysis, reach: F64) -> Html {
  var swatches = List<Html>()
  for shade in 0..shades {
    swatches.push("""
      <rect x="{90 + 5 * shade}" y="-10" width="5" height="10" fill="{color(shade)}"/>
      """)
  }

  answer = analysis.direction.answer
  """
    <g transform="translate(35 485)">
    <text x="84" text-anchor="end">{report.time_text(analysis, analysis.window.first)}</text>
    {swatches}
    <text x="216">{report.time_text(analysis, analysis.window.last)}</text>
    {first_motion_dot(vec2(376.0, -4.0))}<text x="388">first motion</text>
    <polygon fill="{arrow_color(answer)}" points="540,-4 527,-9 527,1"/>
    <text x="548">{if answer is :chosen(_) { "toward the source" } else { "the two candidates" }}</text>
    <text x="740">outer ring: {report.number_text(reach)} from the window's mean</text>
    </g>
    """
}

// It goes in the top right corner, which even a headline with two candidates doesn't reach.
fn filter_label(analysis: Analysis) -> Html {
  line = report.filter_line(analysis) else return ""
  """
    <text x="1095" y="34" text-anchor="end" fill="#555">{line}</text>
    """
}

pub fn svg(analysis: Analysis) -> Text {
  center = motion.mean(analysis.path)
  reach = motion.reach(analysis.path, center)
  panels = Plane.all.map(plane => panel(analysis, plane, center, reach))
  figure: Html = """
    <svg xmlns="http://www.w3.org/2000/svg" width="1130" height="510" viewBox="0 0 1130 510" font-family="sans-serif" font-size="13" fill="#222">
    <title>P-wave particle motion</title>
    <rect width="1130" height="510" fill="#fff"/>
    <text x="35" y="34" font-size="19" font-weight="bold">{report.headline(analysis)}</text>
    <text x="35" y="56" fill="#555">{report.verdict(analysis)}</text>
    {panels}{legend(analysis, reach)}{filter_label(analysis)}
    </svg>

    """
  figure.xml()
}
