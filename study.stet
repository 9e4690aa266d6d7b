// What a ride control engineer supplies, and the checks on it.
//
// Lengths are in metres, masses in kilograms, forces in newtons and times in seconds. Heights are
// measured from the ground, so a basement's is negative. The limits on a tower's height, a period,
// a clearance and a damping are there to catch mistaken units, and a value at a limit is accepted.

pub data Study {
  tower: Tower,

  // From the lowest to the highest, at least 1 mm apart. A floor's number is its position here.
  // Include both ends of the travel, since the counterweight and the trailing mass go by them.
  floors: List<Floor>,
  ropes: List<Rope>,

  // Loads in the car, in any order. Each gets a trial, and the table answers for every load from
  // the lightest to the heaviest.
  loads: List<F64>,

  // From the weakest to the strongest.
  sways: List<Sway>,

  // How many seconds the sway lasts. A parking floor has to be safe for all of them.
  duration: Int,

  // How many seconds an ordinary stop takes, in a sway that doesn't give its own. A floor that
  // isn't safe for that long is avoided. It's from 1 to the duration.
  stop_time: Int = 30,

  // Cars slow down at a floor where a rope swings through more than this share of its clearance.
  // It's above 0, and at most 1.
  slow_share: F64 = 0.5,
}

pub data Tower {
  // At most 2,000 m.
  height: F64,

  // At height z, the tower moves (z / height) ^ shape times as far as its top does. A shape of 1 is
  // a straight lean, and 2 is a bend. It doesn't move below the ground.
  shape: F64 = 1.5,
}

// A car position. One in an express zone, which has no doors, doesn't allow parking.
pub data Floor { height: F64, allows_parking: Bool = true }

// The top of the tower moves `amplitude` to each side, and back again every `period`.
pub data Sway {
  amplitude: F64,

  // From 0.5 to 60 s.
  period: F64,

  // The shortest and longest that the period may be, if it's only known roughly. They have the
  // same limits, and `period` has to lie between them.
  periods: Range? = none,

  // How many seconds a stop takes in this sway, if that isn't the study's stop time. It's from 1
  // to the duration.
  stop_time: Int? = none,
}

// Both ends count, and they may be equal.
pub data Range { low: F64, high: F64 }

pub fn Range.has(self, value: F64) -> Bool { @low <= value <= @high }

internal fn Sway.period_range(self) -> Range { @periods else Range { low: @period, high: @period } }

internal fn Rope.tension_range(self) -> Range {
  @tensions else Range { low: @tension, high: @tension }
}

// Whether a rope has more than one period, tension or load to answer for in a sway. That takes a
// range, or else different loads that the rope carries a share of.
internal fn Study.has_several_settings(self, sway: Sway, rope: Rope) -> Bool {
  sway.period_range().low < sway.period_range().high
    or rope.tension_range().low < rope.tension_range().high
    or (rope.load_share > 0.0 and @loads.any(load => load != @loads[0]))
}

// Where one end of a rope is held. The counterweight is level with the highest floor when the car
// is at the lowest, and the other way round.
pub type End =
  | fixed(F64)          // At this height.
  | car(F64)            // This far above the car's floor.
  | counterweight(F64)  // This far above the counterweight's level.

// One free span of one rope. Identical ropes that hang side by side need only one entry.
pub data Rope {
  name: Text,
  lower: End,
  upper: End,
  mass_per_metre: F64,

  // The tension at the lower end, when that end is at its lowest and the car is empty.
  tension: F64,

  // The least and greatest that it may be, if it's only known roughly. `tension` has to lie
  // between them.
  tensions: Range? = none,

  // The share of the car's load that this rope carries, such as 1/8 for one of eight hoist ropes.
  load_share: F64 = 0.0,

  // The mass that this rope picks up for each metre that its lower end rises. For a hoist rope,
  // that's its share of the compensation ropes and cables that hang below the car.
  trailing_mass_per_metre: F64 = 0.0,

  // How far the rope can move sideways in its shaft before it catches on something. At most 5 m.
  clearance: F64,

  // The rope's damping ratio at the frequency of the sway, such as 0.01 for 1%. At most 0.2.
  damping: F64,
}

// Why a study was refused. `field` is a path in the study, such as "ropes[2].tension".
pub data Invalid { field: Text, reason: Text }

Invalid is Shown {
  fn text(self) -> Text { "{@field} {@reason}" }
}

// Distances between floors are compared in whole millimetres, so that a tie is exactly a tie.
pub type Millimetres = Int where -(1 << 53) <= it <= 1 << 53

// A study that makes sense. This says again what `check` tests, so that a slip in either is
// noticed.
pub spec fn is_sound(study: Study) -> Bool {
  0.0 < study.tower.height <= 2000.0
    and is_positive(study.tower.shape)
    and are_sound_floors(study.floors)
    and study.ropes.size > 0
    and (every rope in study.ropes { is_sound_rope(study, rope) })
    and study.loads.size > 0
    and (every load in study.loads { is_amount(load) })
    and are_sound_sways(study.sways)
    and 1 <= study.stop_time <= study.duration <= 1 << 56
    and (every sway in study.sways {
      if sway.stop_time is some(seconds) { 1 <= seconds <= study.duration }
    })
    and 0.0 < study.slow_share <= 1.0
}

spec fn are_sound_floors(floors: [Floor]) -> Bool {
  floors.size > 0
    and (every floor in floors { millimetres(floor) is not none })
    and every at in 1..floors.size { is_above(floors[at], floors[at - 1]) }
}

spec fn is_above(floor: Floor, other: Floor) -> Bool {
  millimetres(floor) is some(upper) and millimetres(other) is some(lower) and upper > lower
}

// A floor's height to the nearest millimetre, if that can be counted exactly.
pub spec fn millimetres(floor: Floor) -> Int? {
  (floor.height * 1000.0).round().to_int(-(1 << 53), 1 << 53)
}

spec fn is_sound_rope(study: Study, rope: Rope) -> Bool {
  is_positive(rope.mass_per_metre)
    and is_positive(rope.tension)
    and is_sound_range(rope.tensions, rope.tension)
    and 0.0 <= rope.load_share <= 1.0
    and is_amount(rope.trailing_mass_per_metre)
    and 0.0 < rope.clearance <= 5.0
    and 0.0 <= rope.damping <= 0.2
    and every floor in 0..study.floors.size {
      is_positive(study.height_of(rope.upper, floor) - study.height_of(rope.lower, floor))
    }
}

pub spec fn are_sound_sways(sways: [Sway]) -> Bool {
  sways.size > 0 and every at, sway in sways {
    is_amount(sway.amplitude)
      and 0.5 <= sway.period <= 60.0
      and is_sound_range(sway.periods, sway.period)
      and (if sway.periods is some(ends) { 0.5 <= ends.low and ends.high <= 60.0 })
      and every weaker in 0..at { sways[weaker].amplitude < sway.amplitude }
  }
}

spec fn is_sound_range(range: Range?, own: F64) -> Bool {
  if range is some(ends) { 0.0 < ends.low <= own <= ends.high < F64.infinity() } else { true }
}

spec fn is_positive(value: F64) -> Bool { 0.0 < value < F64.infinity() }
spec fn is_amount(value: F64) -> Bool { 0.0 <= value < F64.infinity() }

// Anything beyond these comes from mistaken units, and would make every floor look safe.
const max_tower_height = 2000.0
const max_clearance = 5.0
const max_damping = 0.2
const possible_periods = Range { low: 0.5, high: 60.0 }

pub fn Study.check(self) fails Invalid {
  claim succeeds == is_sound(self)

  check_length("tower.height", @tower.height, max_tower_height)
  check_positive("tower.shape", @tower.shape)
  _ = @floor_heights()

  check_that(not @ropes.is_empty(), "ropes", "is empty")
  for at, rope in @ropes { @check_rope("ropes[{at}]", rope) }

  check_that(not @loads.is_empty(), "loads", "is empty")
  for at, load in @loads { check_not_negative("loads[{at}]", load) }

  check_sways(@sways)
  check_that(@duration >= 1, "duration", "must be at least 1")
  check_that(@duration <= Size.largest(), "duration", "is more seconds than a table can hold")
  @check_stop_time("stop_time", @stop_time)
  for at, sway in @sways {
    if sway.stop_time is some(seconds) { @check_stop_time("sways[{at}].stop_time", seconds) }
  }

  check_that(0.0 < @slow_share <= 1.0, "slow_share", "must be above 0 and at most 1")
}

internal fn Study.floor_heights(self) -> List<Millimetres> fails Invalid {
  claim succeeds == are_sound_floors(@floors)
  claim if succeeds { rises(result) and result.size == @floors.size }
  claim if succeeds {
    every at, floor in @floors { millimetres(floor) == result[at] }
  }

  check_that(not @floors.is_empty(), "floors", "is empty")

  var heights = List<Millimetres>()
  for at, floor in @floors {
    field = "floors[{at}].height"
    height = (floor.height * 1000.0).round().to_int(-(1 << 53), 1 << 53)
      else fail Invalid { field, reason: "must be a number that can be counted in millimetres" }

    if heights.last() is some(below) {
      check_that(height > below, field, "must be at least 1 mm above the floor before it")
    }

    heights.push(height)
  }

  heights
}

pub spec fn rises(heights: [Millimetres]) -> Bool {
  every upper in 0..heights.size {
    every lower in 0..upper { heights[lower] < heights[upper] }
  }
}

pub fn has_no_ranges(study: Study) -> Bool {
  study.ropes.all(rope => rope.tensions is none) and study.sways.all(sway => sway.periods is none)
}

internal fn Study.without_ranges(self) -> Study {
  claim if is_sound(self) { is_sound(result) }
  claim if has_no_ranges(self) { identical(result, self) }

  Study {
    ..self,
    ropes: @ropes.map(rope => Rope { ..rope, tensions: none }),
    sways: @sways.map(sway => Sway { ..sway, periods: none }),
  }
}

// The study has to have been checked.
internal fn Study.strongest_amplitude(self) -> F64 { @sways[@sways.size - 1].amplitude }

internal fn Study.stop_time_in(self, sway: Size) -> Int {
  require sway < @sways.size

  @sways[sway].stop_time else @stop_time
}

// The height of a rope's end when the car is at a floor.
internal fn Study.height_of(self, end: End, floor: Size) -> F64 {
  require floor < @floors.size

  car = @floors[floor].height
  match end {
    :fixed(height) => height
    :car(offset) => car + offset
    :counterweight(offset) => @floors[0].height + @floors[@floors.size - 1].height - car + offset
  }
}

fn Study.check_rope(self, field: Str, rope: Rope) fails Invalid {
  claim succeeds == is_sound_rope(self, rope)

  check_positive("{field}.mass_per_metre", rope.mass_per_metre)
  check_positive("{field}.tension", rope.tension)
  if rope.tensions is some(range) { check_range("{field}.tensions", range, rope.tension) }
  check_that(0.0 <= rope.load_share <= 1.0, "{field}.load_share", "must be from 0 to 1")
  check_not_negative("{field}.trailing_mass_per_metre", rope.trailing_mass_per_metre)
  check_length("{field}.clearance", rope.clearance, max_clearance)
  check_that(
    0.0 <= rope.damping <= max_damping,
    "{field}.damping",
    "must be from 0 to {max_damping}",
  )

  for floor in 0..@floors.size {
    length = @height_of(rope.upper, floor) - @height_of(rope.lower, floor)
    if not (length.is_finite() and length > 0.0) {
      fail Invalid {
        field: "{field}.upper",
        reason: "must be above the lower end at floor {floor}",
      }
    }
  }
}

fn Study.check_stop_time(self, field: Str, seconds: Int) fails Invalid {
  check_that(1 <= seconds <= @duration, field, "must be from 1 to the duration")
}

fn check_sways(sways: [Sway]) fails Invalid {
  claim succeeds == are_sound_sways(sways)

  check_that(not sways.is_empty(), "sways", "is empty")
  for at, sway in sways {
    check_not_negative("sways[{at}].amplitude", sway.amplitude)
    check_periods("sways[{at}]", sway)

    is_stronger = at == 0 or sway.amplitude > sways[at - 1].amplitude
    check_that(is_stronger, "sways[{at}].amplitude", "must be above the one before it")
  }
}

fn check_periods(field: Str, sway: Sway) fails Invalid {
  limits = "from {possible_periods.low} to {possible_periods.high} s"
  check_that(possible_periods.has(sway.period), "{field}.period", "must be {limits}")

  range = sway.periods else return
  are_possible = possible_periods.has(range.low) and possible_periods.has(range.high)
  check_that(are_possible, "{field}.periods", "must have ends {limits}")
  check_range("{field}.periods", range, sway.period)
}

fn check_range(field: Str, range: Range, own: F64) fails Invalid {
  are_positive = [range.low, range.high].all(end => end.is_finite() and end > 0.0)
  check_that(are_positive, field, "must have ends that are finite numbers above 0")
  check_that(range.has(own), field, "must contain {own}")
}

fn check_length(field: Str, metres: F64, limit: F64) fails Invalid {
  check_that(0.0 < metres <= limit, field, "must be above 0 and at most {limit} m")
}

fn check_positive(field: Str, value: F64) fails Invalid {
  check_that(value.is_finite() and value > 0.0, field, "must be a finite number above 0")
}

fn check_not_negative(field: Str, value: F64) fails Invalid {
  check_that(value.is_finite() and value >= 0.0, field, "must be a finite number, 0 or more")
}

fn check_that(holds: Bool, field: Str, reason: Str) fails Invalid {
  if not holds { fail Invalid { field, reason } }
}
