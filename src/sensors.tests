fn brightness_at(lux: Lux, celsius: Celsius) -> Int {
  var sensors = Sensors()
  sensors.set_light(lux)
  sensors.set_temperature(celsius)
  sensors.brightness()
}

test "the sign follows the daylight" {
  levels: List<Lux> = [0, 9, 10, 99, 100, 999, 1_000, 9_999, 10_000, 200_000]
  expect levels.map(lux => brightness_at(lux, 20)) == [10, 10, 20, 20, 40, 40, 70, 70, 100, 100]
}

test "heat dims a bright sign, and leaves a dim one alone" {
  temperatures: List<Celsius> = [-90, 50, 51, 84, 85, 150]
  expect temperatures.map(celsius => brightness_at(50_000, celsius)) == [100, 100, 98, 32, 0, 0]
  expect brightness_at(0, 84) == 10
}

test "an overheated sign stays off until it has cooled to 75 degrees" {
  var sensors = Sensors()
  readings: List<(Celsius, Int)> = [(85, 0), (84, 0), (76, 0), (75, 50), (84, 32)]
  for (celsius, brightness) in readings {
    sensors.set_temperature(celsius)
    expect sensors.brightness() == brightness
  }
}
