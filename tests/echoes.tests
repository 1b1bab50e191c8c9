// False echoes, each of which comes between two true gaps.
import following { Settings }
import ../demo/line { Echo, Echoes }
import ./helpers { as_stated, laden_truck, run, vehicle_of }

test "it stops short of a braking leader, though every second or third gap reads 200 m" {
  settings = each(laden_truck, Settings {})
  var line = as_stated(settings, 20.0, 50.0, each(0..100))
  _ = run(edit line, 60s)
  line.sensors.echoes = Echoes { interval: each(2, 3), echo: :reads(200.0) }
  expect run(edit line, 7s).closest >= 0.5
  expect run(edit line, 30s, -settings.leader_braking).closest >= 0.5
}

test "a car comes to rest just behind its leader, though every twentieth gap is wild" {
  var line = as_stated(Settings {}, 25.0, 45.0, each(0..100))
  _ = run(edit line, 10s)
  line.sensors.echoes = Echoes { interval: 20, echo: each(Echo.off_by(100.0), Echo.reads(5.0)) }
  _ = run(edit line, 110s)
  _ = run(edit line, 180s, -2.0)
  expect vehicle_of(line).speed == 0.0 and 1.0 <= line.gap(0) <= 5.0
}
