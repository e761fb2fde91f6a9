// Sets the sign's brightness from the daylight and its own temperature.

pub type Lux = Int where 0 <= it <= 200_000
pub type Celsius = Int where -90 <= it <= 150

const derating_celsius = 50

// The gap between these keeps a sign that's near its limit from flickering on and off.
const shutdown_celsius = 85
const restart_celsius = 75

pub type Sensors {
  pub readonly lux: Lux = 10_000,
  pub readonly celsius: Celsius = 20,
  pub readonly is_overheated: Bool = false,
}

pub fn Sensors.new() -> Sensors { Sensors {} }

pub fn Sensors.set_light(edit self, lux: Lux) { @lux = lux }

pub fn Sensors.set_temperature(edit self, celsius: Celsius) {
  @celsius = celsius
  @is_overheated = celsius >= shutdown_celsius or (@is_overheated and celsius > restart_celsius)
}

// Returns a percentage of full power.
pub fn Sensors.brightness(self) -> Int {
  if @is_overheated { 0 } else { min(daylight_brightness(@lux), heat_limit(@celsius)) }
}

// The eye follows the logarithm of the light, so there's a step for each power of ten.
table daylight_brightness(lux: Lux) -> Int {
  0..=9         => 10
  10..=99       => 20
  100..=999     => 40
  1_000..=9_999 => 70
  else          => 100
}

fn heat_limit(celsius: Celsius) -> Int { 100 - 2 * max(celsius - derating_celsius, 0) }
