// Sets the sign's brightness from the daylight and its own temperature.

pub type Lux = Int where 0 <= it <= 200_000
pub type Celsius = Int where -90 <= it <= 150

const derating_celsius = 50

// The gap between these keeps a sign that's near its limit from flickering on and off.
const shutdown_celsius = 85
const restart_celsius = 75

pub type Sensors {
  pub readonly lux: Lux = 10_000,
  pub readonly celsius: Celsius = 20,
  pub readonly is_overheated: Bool = false,
}
  claim if @celsius >= 85 { @is_overheated }
  claim if @celsius <= 75 { not @is_overheated }

pub fn Sensors.new() -> Sensors { Sensors {} }

pub fn Sensors.set_light(edit self, lux: Lux) { @lux = lux }

pub fn Sensors.set_temperature(edit self, celsius: Celsius) {
  @celsius = celsius
  @is_overheated = celsius >= shutdown_celsius or (@is_overheated and celsius > restart_celsius)
}

pub fn Sensors.is_lit(self) -> Bool { not @is_overheated }

// Returns a percentage of full power.
pub fn Sensors.brightness(self) -> Int {
  claim result <= 100 and (result == 0 or result <= 100 - 2 * (@celsius - 50))

  // A message that counts as shown is never too dim to be there at all.
  claim if @is_overheated { result == 0 } else { result >= 10 }

  if @is_overheated { 0 } else { min(daylight_brightness(@lux), heat_limit(@celsius)) }
}

// While the sign is lit, neither more daylight nor less heat ever dims it.
pub proof fn never_dims_the_wrong_way(before: Sensors, after: Sensors) {
  require not after.is_overheated, after.lux >= before.lux, after.celsius <= before.celsius
  claim after.brightness() >= before.brightness()
}

// The eye follows the logarithm of the light, so there's a step for each power of ten.
table daylight_brightness(lux: Lux) -> Int {
  0..=9         => 10
  10..=99       => 20
  100..=999     => 40
  1_000..=9_999 => 70
  else          => 100
}

fn heat_limit(celsius: Celsius) -> Int { 100 - 2 * max(celsius - derating_celsius, 0) }
