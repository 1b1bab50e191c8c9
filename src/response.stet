// Estimates how the follower's own vehicle responds to commands.
//
// The model is that the drive follows the command with a first-order lag, and that slopes and drag
// add a slowly changing acceleration. One model runs for each of a range of lags, and each is
// believed according to how well it has predicted the speed. Unlike a filter that adjusts a single
// lag, this can't be trapped by a wrong guess, and it stays unsure until the command has changed.
import ./kalman { Filter }
import ./motion { Motion }
import ./settings { Settings, longest_lag, shortest_lag }

pub type Response {
  models: [Model; model_count],
  // Has the least drive that the settings' lag allows, and so finds the steepest slope.
  weakest: Model,
  // Holds the models' average speed and drag. They all share its gains, which no lag affects.
  filter: Filter<2>,
  last_surprise: F64 = 0.0,
  was_wild: Bool = false,
  // The longest lag that's likely, in seconds.
  pub readonly cautious_lag: F64 = 0.0,
  // What that was before anything had been learned.
  first_cautious_lag: F64 = 0.0,
  // Whether the speed was last estimated or measured to be too small to tell from noise. The
  // estimate alone won't do, as it runs ahead of a vehicle that unknown drag is holding.
  pub readonly may_be_standing: Bool,
  // The drag that seemed to hold the vehicle when it last stood, as a positive number. It fades as
  // moving puts the estimate to the test.
  untested_drag: F64 = 0.0,
  // What the drive is delivering if its lag is as the settings say, whatever has been learned.
  pub readonly stated_drive: F64 = 0.0,
  // The drag, averaged over the last few seconds.
  pub readonly lasting_drag: F64 = 0.0,
}

data Model {
  lag: F64,
  log_lag: F64,
  speed: F64,
  drive: F64 = 0.0,
  drag: F64 = 0.0,
  // How far its recent squared misses exceed the best model's.
  misses: F64 = 0.0,
  // The probability that this is the right model.
  belief: F64 = 0.0,
}

// Each lag is 22% longer than the last.
const model_count = 32

// The standard deviation of the logarithm of the settings' guess at the lag.
const guess_spread = 0.5

// The guess and the misses can count against a model only this much, as logarithms of the odds. So
// evidence can overturn any guess, and new evidence can overturn old.
const guess_limit = 12.0
const misses_limit = 40.0

// Misses are forgotten with this time constant, in seconds.
const memory = 300.0

// Beliefs swing during a first manoeuvre, when lag and drag look alike. The cautious lag follows
// them with this time constant, in seconds.
const smoothing = 1.5

// The least change of command that says anything about the lag, in m/s² for each m/s of noise.
const least_change = 4.0

// A speed is wild if it changes unexpectedly by this many times the noise.
const wild_change = 6.0

// How far the drag drifts in a second, as a share of the comfortable acceleration.
const drag_drift = 0.04

// Any drag could be holding a vehicle that stands, so the estimate moves faster then. With more
// than this, a standing start would teach too little about the lag.
const standing_drift = 0.14

// Noise and a misjudged lag pass for drag briefly, but a hill lasts. The drag is averaged with this
// time constant, in seconds, to tell them apart.
const hill_time = 3.0

// The drag has changed once it's this many standard deviations from its average. Noise alone moves
// it by about half of one.
const slope_change = 1.5

// Untested drag could pass for lag if it's more than this share of the comfortable acceleration.
const holding_drag = 0.2

pub fn Response.new(settings: Settings, speed: F64) -> Response {
  shortest = shortest_lag.float_seconds().ln()
  longest = longest_lag.float_seconds().ln()
  var models = [Model { lag: 0.0, log_lag: 0.0, speed }; model_count]
  for i, edit model in models {
    model.log_lag = shortest + (longest - shortest) * F64(i) / F64(model_count - 1)
    model.lag = model.log_lag.exp()
  }

  // At rest, `standing_drift` finds the drag. A wide spread would turn a noisy first reading into a
  // lurch, so even a very noisy one counts as standing.
  may_be_standing = speed <= 4.0 * settings.speed_noise
  drag_spread = if may_be_standing { 0.0 } else { 0.3 }
  spreads = [settings.speed_noise, drag_spread * settings.comfort_acceleration]
  filter = Filter<2>.new([speed, 0.0], spreads, settings.speed_noise)
  var response = Response { models, weakest: models[0], filter, may_be_standing }
  response.weigh(settings)
  response.cautious_lag = response.longest_likely_lag()
  response.first_cautious_lag = response.cautious_lag
  response
}

pub fn Response.motion(self) -> Motion {
  push = @drive() + @drag()
  Motion { speed: @filter.mean[0], acceleration: if @is_at_rest() { max(push, 0.0) } else { push } }
}

// The acceleration that the motor or the brakes are delivering, as they catch up with the commands.
pub fn Response.drive(self) -> F64 { @average(model => model.drive) }

// The acceleration that nobody commanded. It's negative uphill.
pub fn Response.drag(self) -> F64 { @filter.mean[1] }

// The standard deviation of that estimate's error.
pub fn Response.drag_spread(self) -> F64 { @filter.spread(1) }

// How many seconds that estimate trails a change of slope by, once the filter has settled.
pub fn Response.time_to_find_slope(self, settings: Settings) -> F64 {
  drift = drag_drift * settings.comfort_acceleration
  (2.0 * @noise() * settings.period.float_seconds().sqrt() / drift).sqrt()
}

// The push of the hill that it's going down, as far as that stands out from the noise. It's zero on
// the level and uphill.
pub fn Response.descent(self) -> F64 { max(@lasting_drag - 2.0 * @drag_spread(), 0.0) }

// The drag that the brakes may have to work against. The estimate dips now and then, which doesn't
// end a hill.
pub fn Response.drag_to_brake_against(self) -> F64 {
  max(@drag(), @lasting_drag) + @hidden_descent()
}

// How much steeper a hill may be than that, which is worth metres. Noise hides some of it, and so
// does a misjudged lag while the command changes.
pub fn Response.hidden_descent(self) -> F64 {
  for_lag = max(@weakest.drag - max(@drag(), @lasting_drag), 0.0)
  min(@descent(), 2.0 * @drag_spread() + for_lag)
}

// How much of the drag could vanish at any moment, as a positive number. Standing shows only that
// something holds the vehicle, which may be about to let go.
pub fn Response.doubtful_drag(self) -> F64 { min(@untested_drag, max(-@drag(), 0.0)) }

// Whether the vehicle is moving, and any drag that held it has been tested since.
pub fn Response.is_under_way(self, settings: Settings) -> Bool {
  not @may_be_standing and @untested_drag < holding_drag * settings.comfort_acceleration
}

// The most that the vehicle could accelerate, from now until a command has taken effect.
pub fn Response.greatest_push(self, command: F64) -> F64 {
  max(@drive(), max(command, @stated_drive)) + @sure_drag()
}

// The drag that's left if all that's in doubt vanishes.
pub fn Response.sure_drag(self) -> F64 { @drag() + @doubtful_drag() }

// The standard deviation of the speed sensor's error.
pub fn Response.noise(self) -> F64 { @filter.noise }

// Whether the drag has lately changed the same way in every model, which no lag could explain.
fn Response.is_on_new_slope(self) -> Bool {
  least = slope_change * @drag_spread()
  @models.all(model => model.drag > @lasting_drag + least)
    or @models.all(model => model.drag < @lasting_drag - least)
}

// In seconds.
pub fn Response.lag(self) -> F64 { @average(model => model.log_lag).exp() }

// This is longer than the estimate while that's unsure, and the true lag may always be halfway to
// the next model's.
fn Response.longest_likely_lag(self) -> F64 {
  center = @average(model => model.log_lag)
  spread = @average(model => (model.log_lag - center) * (model.log_lag - center)).sqrt()
  center.exp() * (1.1 + 2.0 * spread)
}

// Takes in the speed that resulted from applying a command for some seconds.
pub fn Response.update(edit self, settings: Settings, command: F64, seconds: F64, measured: F64) {
  // The command and the drive both have to push. While only one does, the vehicle may stand with no
  // help from drag, and noise would pass for some.
  is_pushed = command + @drag() > 0.0 and @motion().acceleration > 0.0
  for edit model in @models { model.apply(command, seconds) }

  // A motor may ease off at once.
  stated_lag = settings.lag.float_seconds()
  @weakest.lag = if 0.0 < command < @weakest.drive { 0.0 } else { stated_lag }
  @weakest.apply(command, seconds)

  @filter.predict(@average_state(), [[1.0, seconds], [0.0, 1.0]])
  share = if @may_be_standing { standing_drift } else { drag_drift }
  drift = share * settings.comfort_acceleration * seconds.sqrt()
  @filter.disturb([drift * seconds / 2.0, drift])
  speed = @screen(settings, measured, seconds)

  // Standing with the brakes on says nothing about the drag. Standing while pushed shows that
  // there's more of it. Neither says anything about the lag, until the drag has been tested.
  shows_drag = is_pushed or not @is_at_rest()
  @may_be_standing = @is_at_rest() or speed <= 2.0 * @noise()

  // Small changes of command are mostly the follower chasing its own sensor's noise. Learning from
  // those would make the lag look shorter than it is. A slope that it's still finding would make
  // the lag look long, and it would then hardly brake against the slope.
  usual_command = @models[model_count - 1].drive
  is_telling = @is_under_way(settings)
    and not @is_on_new_slope()
    and (command - usual_command).abs() > least_change * @noise()

  // Forgetting leads back to the guess. Without new evidence, that's safe only if it's more
  // cautious.
  may_forget = is_telling or @cautious_lag < @first_cautious_lag
  fading = if may_forget { (-seconds / memory).exp() } else { 1.0 }

  [speed_gain, full_drag_gain] = @filter.gains()
  drag_gain = if shows_drag { full_drag_gain } else { 0.0 }
  _ = @weakest.correct(speed, speed_gain, drag_gain)
  for edit model in @models {
    miss = model.correct(speed, speed_gain, drag_gain)
    model.misses *= fading
    if is_telling { model.misses += (1.0 - speed_gain) * miss * miss }
  }

  @filter.observe(speed)
  @weigh(settings)
  @filter.mean = @average_state()
  @cautious_lag += (@longest_likely_lag() - @cautious_lag) * (1.0 - (-seconds / smoothing).exp())
  @lasting_drag += (@drag() - @lasting_drag) * (1.0 - (-seconds / hill_time).exp())
  @stated_drive += (command - @stated_drive) * (1.0 - (-seconds / stated_lag).exp())

  // The filter's errors shrink by about half of its speed gain at each step, so this outlasts them.
  @untested_drag *= 1.0 - speed_gain / 3.0
  if @may_be_standing { @untested_drag = max(-@drag(), 0.0) }
}

// Learns the noise from a measured speed, and returns the speed to learn the rest from.
fn Response.screen(edit self, settings: Settings, speed: F64, seconds: F64) -> F64 {
  // A fault in the models gives a run of similar surprises, so only their changes count as noise.
  surprise = @filter.surprise(speed)
  change = @noise() * (surprise - @last_surprise)
  excess = change.abs() - wild_change * @noise()
  is_jump = excess > settings.hard_braking * seconds
  @filter.learn_noise(change / (2.0).sqrt())

  // One wild speed is set aside, or it would pass for a slope or a lag. A gain that's smaller than
  // a jump may be a crest, though, which can't wait.
  was_wild = replace(edit @was_wild, is_jump or (excess > 0.0 and change < 0.0))
  if @was_wild and not was_wild { return @filter.mean[0] }

  // Another is believed. If no braking could explain it, it's the estimated speed that's wrong.
  if is_jump { @filter.disturb([100.0 * change, 0.0]) }
  @last_surprise = if is_jump { 0.0 } else { surprise }
  speed
}

fn Model.apply(edit self, command: F64, seconds: F64) {
  shortfall = @drive - command
  remaining = (-seconds / @lag).exp()
  gained = (command + @drag) * seconds + shortfall * @lag * (1.0 - remaining)
  @speed = max(@speed + gained, 0.0)
  @drive = command + shortfall * remaining
}

// Moves toward a measured speed, and returns how far above the expected one that was.
fn Model.correct(edit self, speed: F64, speed_gain: F64, drag_gain: F64) -> F64 {
  miss = speed - @speed
  @speed += speed_gain * miss
  @drag += drag_gain * miss
  miss
}

// Applies Bayes' rule. Old misses are judged by the present noise, so those from before the noise
// was known count for no more than they should. All count for half, as no vehicle fits exactly.
fn Response.weigh(edit self, settings: Settings) {
  guess = max(settings.lag, shortest_lag).float_seconds().ln()
  scale = 4.0 * @noise() * @noise()
  var best = F64.infinity()
  for model in @models { best = min(best, model.misses) }
  for edit model in @models {
    model.misses = min(model.misses - best, misses_limit * scale)
    distance = (model.log_lag - guess) / guess_spread
    model.belief = (-min(distance * distance / 2.0, guess_limit) - model.misses / scale).exp()
  }

  total = @models.sum(model => model.belief)
  for edit model in @models { model.belief /= total }
}

// Whether the speed is too small to tell from noise.
pub fn Response.is_at_rest(self) -> Bool { @filter.mean[0] <= 2.0 * @noise() }

fn Response.average_state(self) -> [F64; 2] {
  [@average(model => model.speed), @average(model => model.drag)]
}

fn Response.average(self, value: fn(Model) -> F64) -> F64 {
  @models.sum(model => model.belief * value(model))
}
