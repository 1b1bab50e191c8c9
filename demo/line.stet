// A simulated line of followers behind one vehicle, for the demo and the tests.
import following { Ahead, Command, Follower, Gap, Limit, Message, Reading, Settings }
import random
import ./vehicle { Vehicle }

// How poor the sensors are. By default they're perfect.
pub data Sensors {
  gap_noise: F64 = 0.0,
  speed_noise: F64 = 0.0,
  // What's added to each speed, besides noise.
  speed_error: F64 = 0.0,
  // The share of gaps that are lost.
  loss: F64 = 0.0,
  echoes: Echoes? = none,
  // How old each gap is when it arrives. This has to be a whole number of periods.
  age: Duration = 0s,
  // The longest gap that can be seen.
  range: F64 = F64.infinity(),
  // Whether each vehicle tells the next what it's doing.
  has_radio: Bool = false,
}

// One gap in every `interval` is a false echo.
pub data Echoes { interval: Int where it > 0, echo: Echo }
pub type Echo = reads(F64) | off_by(F64)

// What the route asks of every car. These are fixed places, on the same scale as their positions.
pub data Route { limits: List<Limit> = [], stop: F64? = none, optional_stop: F64? = none }

pub data Car {
  vehicle: Vehicle,
  follower: Follower,
  chosen_time_gap: Duration? = none,
  command: Command? = none,
  // The true gaps that the sensor has yet to report, oldest first.
  late_gaps: List<F64> = [],
}

// Vehicles have no length here, so a gap is the difference between two positions.
pub data Line {
  head: Vehicle,
  // This identifies the head, and the cars' identifiers count up from 1.
  head_id: Int = 0,
  // Without the head, the first car has a clear road.
  has_head: Bool = true,
  cars: List<Car>,
  route: Route = Route {},
  period: Duration,
  sensors: Sensors = Sensors {},
  time: Duration = 0s,
  rng: random.Rng = random.new(1),
}

// Lines up `count` copies of a vehicle, behind a head that has the same speed and no lag.
pub fn Line.new(settings: Settings, vehicle: Vehicle, count: Size, gap: F64) -> Line {
  follower = Follower.new(settings)
  cars = List.filled_by(count, i => {
    Car { vehicle: Vehicle { ..vehicle, position: -gap * F64(i + 1) }, follower }
  })

  Line { head: Vehicle { speed: vehicle.speed }, cars, period: settings.period }
}

pub fn Line.gap(self, car: Int) -> F64 { @leader_of(car).position - @cars[car].vehicle.position }

// Runs one period, in which the head has the given acceleration.
pub fn Line.advance(edit self, head_acceleration: F64) {
  for i in 0..@cars.size {
    reading = @sense(i)
    @cars[i].command = @cars[i].follower.step(reading)
  }

  @head.advance(head_acceleration, @period)
  for edit car in @cars {
    if car.command is some(command) { car.vehicle.advance(command.acceleration, @period) }
  }

  @time += @period
}

fn Line.sense(edit self, car: Int) -> Reading {
  leader = if car == 0 { @head_id } else { car }
  gap = @late_gap(car)
  distance = @with_echoes(gap + @sensors.gap_noise * @rng.normal())
  speed = @cars[car].vehicle.speed + @sensors.speed_error + @sensors.speed_noise * @rng.normal()
  ahead: Ahead = if @rng.chance(@sensors.loss) {
    :unknown
  } else if (car == 0 and not @has_head) or gap > @sensors.range {
    :clear
  } else {
    :gap(Gap { leader, distance, age: @sensors.age })
  }

  message = Message {
    sender: leader,
    speed: @leader_of(car).speed,
    acceleration: @leader_of(car).acceleration(),
  }

  front = @cars[car].vehicle.position
  Reading {
    time: @time,
    speed,
    ahead,
    message: if @sensors.has_radio { message } else { none },
    limits: @route.limits.map(limit => Limit {
      ..limit,
      start: limit.start - front,
      end: limit.end - front,
    }),
    stop: @route.stop.map(place => place - front),
    optional_stop: @route.optional_stop.map(place => place - front),
    chosen_time_gap: @cars[car].chosen_time_gap,
  }
}

// The true gap as it was `age` ago. Before the line's first step, every vehicle held its speed.
fn Line.late_gap(edit self, car: Int) -> F64 {
  gap = @gap(car)
  if @sensors.age == 0s { return gap }
  opening = (@leader_of(car).speed - @cars[car].vehicle.speed) * @period.float_seconds()
  steps = @sensors.age / @period
  edit gaps = @cars[car].late_gaps
  while gaps.size <= steps { gaps.push(gap - opening * F64(steps - gaps.size)) }
  gaps.remove(0)
}

fn Line.with_echoes(self, distance: F64) -> F64 {
  echoes = @sensors.echoes else return distance
  if @time / @period % echoes.interval != 0 { return distance }
  match echoes.echo {
    :reads(wild) => wild
    :off_by(error) => distance + error
  }
}

fn Line.leader_of(self, car: Int) -> Vehicle {
  if car == 0 { @head } else { @cars[car - 1].vehicle }
}
