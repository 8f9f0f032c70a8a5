// Turns a line of motion into an incidence angle and two opposite back azimuths, and chooses
// between them by the first motion. Angles are in whole tenths of a degree.
import ./first_motion { FirstMotion }
import ./motion { Motion }
import ./polarization { Polarization }

// Clockwise from north, from the station toward the source.
pub type BackAzimuth = Int where 0 <= it <= 3599

// From the vertical.
pub type Incidence = Int where 0 <= it <= 900

// The most that the first motion may be off the line of motion, in space.
const max_misfit = 450

// The reasons for choosing neither candidate.
pub table Doubt | message: Str {
  noise_unknown | "the noise can't be measured from fewer than two samples before the pick"
  below_noise   | "the first motion is smaller than the noise"
  horizontal    | "the motion is horizontal, so there's no up or down to go by"
  no_swing      | "the ground doesn't move up or down from the pick to the window's end"
  contradicted  | "the first motion and the window's motion disagree about where the source is"
  too_steep     | "the line of motion is too close to vertical for its scatter"
  too_shallow   | "the line of motion is too close to horizontal for its scatter"
}

pub type Answer = chosen(BackAzimuth) | undecided(low: BackAzimuth, high: BackAzimuth, doubt: Doubt)

pub data Direction { answer: Answer, incidence: Incidence }

pub type StraightUp {}

pub StraightUp is Shown {
  fn text(self) -> Text { "the motion is vertical, so it has no back azimuth" }
}

fn to_tenths(radians: F64) -> Int {
  (radians.to_degrees() * 10.0).round().to_int(-1800, 1800) else panic("it came from an arctangent")
}

// Rounding comes before wrapping, so that 359.96 degrees is 0 and not 3600.
fn heading(toward: Motion) -> BackAzimuth {
  to_tenths(toward.east.atan2(toward.north)).floor_mod(3600)
}

fn opposite(bearing: BackAzimuth) -> BackAzimuth { (bearing + 1800) % 3600 }

fn incidence_of(axis: Motion) -> Incidence { to_tenths(axis.horizontal().atan2(axis.up.abs())) }

// Returns the angle in space between `peak` and the nearer end of `axis`, which has a length of 1.
fn misfit(axis: Motion, peak: Motion) -> Int {
  along = axis.dot(peak)
  to_tenths((peak - axis * along).length().atan2(along.abs()))
}

// Returns how widely the motion strays from its line, as an angle. Rounding can leave a clean
// wave's rectilinearity just over 1.
fn scatter(line: Polarization) -> Int {
  to_tenths(max(1.0 - line.rectilinearity, 0.0).sqrt().atan())
}

// `ahead` is the heading of the line's axis, which may point toward the source or away from it.
fn choose(
  line: Polarization,
  ahead: BackAzimuth,
  incidence: Incidence,
  first: FirstMotion?,
) -> Answer {
  axis = line.axis
  seen = first else return both(ahead, :noise_unknown)
  if seen.peak.up.abs() < seen.noise_level { return both(ahead, :below_noise) }
  if incidence == 900 { return both(ahead, :horizontal) }
  if seen.peak.up == 0.0 { return both(ahead, :no_swing) }

  // A later wave can drag the line far from the P wave's, but the first motion is the P wave's own.
  if misfit(axis, seen.peak) > max_misfit { return both(ahead, :contradicted) }

  // A P wave comes from below. So if the ground first rises, it's being pushed away from the
  // source, and if it first sinks, it's being pulled toward it.
  (along, on_map) = (axis.dot(seen.peak), horizontal_part(axis, seen.peak))
  (source_along, source_on_map) = if seen.peak.up > 0.0 {
    (-along, -on_map)
  } else {
    (along, on_map)
  }

  // A steep line needn't be dragged far to tip over to the wrong side. So the two have to agree on
  // the map as well, as far as the noise lets us tell.
  margin = seen.noise_level + seen.blur
  is_ahead = axis.up < 0.0 and source_along > 0.0 and source_on_map >= -margin
  is_behind = axis.up > 0.0 and source_along < 0.0 and source_on_map <= margin
  if not (is_ahead or is_behind) { return both(ahead, :contradicted) }

  // Noise that tips the line past the vertical or the horizontal turns its lower end around.
  if incidence < scatter(line) { return both(ahead, :too_steep) }
  if 900 - incidence < scatter(line) { return both(ahead, :too_shallow) }

  :chosen(if is_ahead { ahead } else { opposite(ahead) })
}

// Returns how far `peak` goes on the map toward the heading of `axis`, which isn't vertical.
fn horizontal_part(axis: Motion, peak: Motion) -> F64 {
  (axis.north * peak.north + axis.east * peak.east) / axis.horizontal()
}

fn both(ahead: BackAzimuth, doubt: Doubt) -> Answer {
  :undecided(min(ahead, opposite(ahead)), max(ahead, opposite(ahead)), doubt)
}

// Whether the end of the axis that the first motion goes toward is its upper end if it rises, and
// its lower end if it sinks. On the map, it mustn't go away from that end by more than the noise,
// and in space it has to be within 45 degrees of it.
spec fn agrees(axis: Motion, first: FirstMotion) -> Bool {
  (peak, margin) = (first.peak, first.noise_level + first.blur)
  rises = (axis.dot(peak) > 0.0 and axis.up > 0.0) or (axis.dot(peak) < 0.0 and axis.up < 0.0)
  sinks = (axis.dot(peak) > 0.0 and axis.up < 0.0) or (axis.dot(peak) < 0.0 and axis.up > 0.0)
  on_map = horizontal_part(axis, peak)
  ((peak.up > 0.0 and rises) or (peak.up < 0.0 and sinks))
    and if axis.dot(peak) > 0.0 { on_map >= -margin } else { on_map <= margin }
    and misfit(axis, peak) <= 450
}

// Whether the angles are those of `axis`. A chosen source is never on the side toward which the
// wave rises, and two candidates are the line's two ends.
pub spec fn Direction.lies_along(self, axis: Motion) -> Bool {
  ahead = heading(axis)
  @incidence == incidence_of(axis) and match @answer {
    :chosen(bearing) =>
      (axis.up < 0.0 and bearing == ahead) or (axis.up > 0.0 and (bearing - ahead).abs() == 1800)
    :undecided(low, high, _) => high == low + 1800 and (low == ahead or high == ahead)
  }
}

// Whether a back azimuth is chosen just when the first motion and the line can choose one, and a
// doubt is the first true reason why not.
pub spec fn Direction.is_decided_by(self, line: Polarization, first: FirstMotion?) -> Bool {
  seen = first else return @answer is :undecided(_, _, :noise_unknown)
  is_weak = seen.peak.up.abs() < seen.noise_level
  is_horizontal = @incidence == 900
  is_agreed = not is_weak and not is_horizontal and agrees(line.axis, seen)
  match @answer {
    :chosen(_) => is_agreed and scatter(line) <= @incidence <= 900 - scatter(line)
    :undecided(_, _, :noise_unknown) => false
    :undecided(_, _, :below_noise) => is_weak
    :undecided(_, _, :horizontal) => not is_weak and is_horizontal
    :undecided(_, _, :no_swing) => not is_weak and not is_horizontal and seen.peak.up == 0.0
    :undecided(_, _, :contradicted) =>
      not is_weak and not is_horizontal and seen.peak.up != 0.0 and not agrees(line.axis, seen)
    :undecided(_, _, :too_steep) => is_agreed and @incidence < scatter(line)
    :undecided(_, _, :too_shallow) =>
      is_agreed and @incidence >= scatter(line) and @incidence > 900 - scatter(line)
  }
}

pub fn resolve(line: Polarization, first: FirstMotion?) -> Direction {
  claim if succeeds { result.lies_along(line.axis) }
  claim if succeeds { result.is_decided_by(line, first) }
  claim fails == (incidence_of(line.axis) == 0)

  incidence = incidence_of(line.axis)
  if incidence == 0 { fail StraightUp {} }
  Direction { answer: choose(line, heading(line.axis), incidence, first), incidence }
}

// No first motion, however badly it's picked or measured, can turn a back azimuth around.
pub proof fn never_reversed(line: Polarization, one: FirstMotion?, other: FirstMotion?) {
  claim if resolve(line, one) returns a and resolve(line, other) returns b {
    if a.answer is :chosen(_) and b.answer is :chosen(_) { a == b }
  }
}
