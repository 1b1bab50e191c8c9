// Holding a low speed down a slope that the follower has yet to find.
import following { Settings }
import ./helpers { as_stated, vehicle_of }

test "a crawling cart holds its speed down a gentle slope" {
  settings = Settings { ..Settings.cart(), cruise_speed: 0.05 }
  var line = as_stated(settings, 0.05, 0.0, each(0..100), slope: 0.4)
  line.has_head = false
  while line.time < 40s {
    line.advance(0.0)
    expect vehicle_of(line).speed <= 0.4
  }

  expect 1.0 <= vehicle_of(line).position <= 5.0
}
