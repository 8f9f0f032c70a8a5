# Prints the record that a sensor with azimuth 140 and tilt 12 would make of a P wave with back
# azimuth 57.3 and incidence 32, which arrives after two seconds, and of a weaker scattered wave
# behind it. Set `samples`, `amplitude` and `noise` with -v. examples/quake.txt was made by this.
function radians(degrees) { return degrees * pi / 180 }

# The cosine between two directions, each given by its heading and its angle from straight up.
function cosine(h1, v1, h2, v2) {
  return cos(radians(v1)) * cos(radians(v2)) \
    + sin(radians(v1)) * sin(radians(v2)) * cos(radians(h1 - h2))
}

function pulse(age, hertz, decay) {
  return age < 0 || age > 20 ? 0 : amplitude * sin(2 * pi * hertz * age) * exp(-decay * age)
}

# Each awk has its own rand(), so this is Park and Miller's generator.
function jitter() {
  seed = seed * 16807 % 2147483647
  return noise * (2 * seed / 2147483647 - 1)
}

# Works out how much of each wave a component sees. A day's record would be slow without this.
function aim(component, heading, slope) {
  p_share[component] = cosine(57.3 + 180, 32, heading, slope)
  scattered_share[component] = cosine(57.3 + 90, 90, heading, slope) / 8
}

function reading(component, p, scattered) {
  return p * p_share[component] + scattered * scattered_share[component] + jitter()
}

BEGIN {
  pi = atan2(0, -1)
  seed = 2027
  aim("z", 140, 12)
  aim("h1", 140, 102)
  aim("h2", 230, 90)
  print "# A synthetic P wave at 2 s, from back azimuth 57.3 at incidence 32."
  print "# The sensor's azimuth is 140, and its tilt is 12. The columns are Z, H1 and H2."
  print "rate 100"
  for (i = 0; i < samples; i++) {
    p = pulse(i / 100 - 2, 5, 4)
    scattered = pulse(i / 100 - 2.1, 12, 3)
    z = reading("z", p, scattered)
    h1 = reading("h1", p, scattered)
    h2 = reading("h2", p, scattered)
    printf "%.1f %.1f %.1f\n", z, h1, h2
  }
}
