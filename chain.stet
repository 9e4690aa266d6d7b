// Turns one rope, at one car position, load and period of sway, into a chain of points.
//
// A rope is a string whose tension grows with height, because it carries its own weight. Its points
// are spaced so that a wave takes the same time to cross each segment. That puts more of them where
// the rope is slack, and lets one time step suit all of them.

import math { pi }
import ./drift { falls_out_of_step, is_out_of_tune }
import ./study { Rope, Study, Sway }

pub const gravity = 9.80665

// These keep a rope's peak swing within about 1% of a continuous rope's. A very short rope only
// bows with the sway. A longer one also rings at its own frequency, and its peak depends on how the
// two line up, so that frequency has to be more exact. drift.stet says when that isn't enough.
const min_steps_per_period = 64.0
const min_segments = 8
const min_ringing_segments = 16

// After its first n steps, a chain's swing is 1 / n² short. That can only affect a waiting time if
// the shaft moves so many times the clearance that the rope loses it in those steps.
const violent_reach = 2.0
const min_violent_steps_per_second = 12

// How much of its clearance a rope may lose unseen, where the shaft bends between two points. A
// sharp enough bend would call for any number of segments, so it gets no more after this many.
const max_unseen_share = 0.005
const max_bend_segments = 800

// The chain blows up if a wave can cross more than one segment in a step. Just under one, its
// frequencies are at their most accurate.
const max_segments_per_step = 0.998

// These only bound memory and time. A rope at either limit is under a millimetre or over 100 km, or
// has next to no tension.
const max_segments = 1 << 16
const max_steps_per_second = 1 << 24

pub type Segments = Int where min_segments <= it <= max_segments
pub type StepsPerSecond = Int where 1 <= it <= max_steps_per_second

// How finely a rope is divided in space and in time. A second is a whole number of steps, so a
// waiting time is rounded down by dividing one whole number by another.
pub data Grid { segments: Segments, steps_per_second: StepsPerSecond }

// One rope as it hangs with the car at one floor, and with one load.
pub data Span {
  bottom: F64,
  top: F64,

  // The speed of a wave at the lower end, and how long it takes from there to the upper one.
  bottom_speed: F64,
  travel_time: F64,
  damping: F64,
  clearance: F64,

  // The tower's shape, and how far the upper end moves as a share of how far the tower's top does.
  shape: F64,
  top_lean: F64,
}

// A rope's motion is proportional to the sway's amplitude, so one chain stands for every strength
// of sway that has its period. Its offsets are in units of how far its upper end moves.
pub data Chain { span: Span, period: F64, grid: Grid }

pub spec fn Chain.is_for(self, span: Span, period: F64, study: Study) -> Bool {
  identical(@span, span) and identical(@period, period) and span.grid(study, period) == @grid
}

// The span with an empty car. The study has to have been checked.
pub fn Span.of(study: Study, rope: Rope, floor: Size) -> Span {
  require floor < study.floors.size

  top = study.height_of(rope.upper, floor)
  slack = Span {
    bottom: study.height_of(rope.lower, floor),
    top,
    bottom_speed: 0.0,
    travel_time: 0.0,
    damping: rope.damping,
    clearance: rope.clearance,
    shape: study.tower.shape,
    top_lean: if top <= 0.0 { 0.0 } else { (top / study.tower.height).pow(study.tower.shape) },
  }

  slack.loaded(study, rope, 0.0)
}

pub fn Span.loaded(self, study: Study, rope: Rope, load: F64) -> Span {
  require not study.floors.is_empty()

  lowest = min(study.height_of(rope.lower, 0), study.height_of(rope.lower, study.floors.size - 1))
  carried = rope.load_share * load + rope.trailing_mass_per_metre * (@bottom - lowest)

  // A wave's speed is the root of tension over mass per metre, so it gains gravity / 2 each second
  // as it climbs.
  bottom_speed = ((rope.tension + gravity * carried) / rope.mass_per_metre).sqrt()
  top_speed = (bottom_speed * bottom_speed + gravity * (@top - @bottom)).sqrt()
  Span { ..self, bottom_speed, travel_time: 2.0 * (@top - @bottom) / (bottom_speed + top_speed) }
}

// How many half waves of a sway fit on the rope.
pub fn Span.half_waves(self, period: F64) -> F64 { 2.0 * @travel_time / period }

// How far the upper end moves in a sway, as a share of the clearance.
pub fn Span.reach(self, amplitude: F64) -> F64 { amplitude / @clearance * @top_lean }

// Whether a swing that's about as wide as the sway fits an F32, as a share of the clearance.
pub fn Span.can_sway_by(self, amplitude: F64) -> Bool {
  @top_lean >= 0.0 and @clearance > 0.0 and 3.0 * @reach(amplitude) < F64(F32.max_value())
}

// The coarsest grid that stays close to a continuous rope for the study's whole duration.
pub fn Span.grid(self, study: Study, period: F64) -> Grid? {
  var grid = try choose_grid(@travel_time, period)
  if @top_lean == 0.0 { return grid }  // Nothing shakes it.

  rings_widely = not @stays_near_its_place(study, period)
  while is_out_of_tune(self, period, study.duration, grid)
      or (rings_widely and falls_out_of_step(self, period, study.duration, grid))
      or @is_too_slack_for(grid)
      or @misses_a_bend_on(grid, study)
      or @starts_too_slowly_on(grid, study) {
    decreases max_steps_per_second - grid.steps_per_second

    grid = try finer(grid, @travel_time)
  }

  grid
}

// Keeping a short rope's ringing in step takes a very fine grid, and only changes its peak by a few
// percent. That isn't worth it if the peak is under a tenth of the clearance. Such a rope swings by
// at most about twice what it bows.
fn Span.stays_near_its_place(self, study: Study, period: F64) -> Bool {
  half_waves = @half_waves(period)
  if half_waves >= 0.25 { return false }

  // It's flung out by the sway, it sags as it leans, and its shaft bends away from it.
  flung = (pi * half_waves).powi(2) / 8.0
  lowest = @lean_at(@bottom)
  sag = (1.0 - lowest) * gravity / 8.0 * @travel_time / @bottom_speed
  middle = @lean_at(0.5 * (@bottom + @top))
  bend = if @bottom < 0.0 { 1.0 } else { (lowest + 1.0 - 2.0 * middle).abs() }
  2.0 * (flung + sag + bend) * @reach(study.strongest_amplitude()) < 0.1
}

// A segment has one stiffness, which won't do if a wave's speed more than doubles along it.
fn Span.is_too_slack_for(self, grid: Grid) -> Bool {
  gravity / 2.0 * @travel_time > @bottom_speed * F64(grid.segments)
}

// A swing is only measured at the points, but it may be widest between two, where the shaft bends.
// That's sharpest at the ground or at the lower end if the tower's shape is under 2, and otherwise
// at the upper end.
fn Span.misses_a_bend_on(self, grid: Grid, study: Study) -> Bool {
  if grid.segments >= max_bend_segments { return false }
  height = if @shape < 2.0 { max(@bottom, 0.0) } else { @top }
  speed = (@bottom_speed * @bottom_speed + gravity * (height - @bottom)).sqrt()
  half_segment = 0.5 * speed * @travel_time / F64(grid.segments)

  // The ground may fall anywhere in a segment, and the middle is about the worst place for it.
  var middle = height
  if height == @bottom { middle += half_segment }
  if height == @top { middle -= half_segment }

  chord = 0.5 * (@lean_at(middle - half_segment) + @lean_at(middle + half_segment))
  (chord - @lean_at(middle)).abs() * @reach(study.strongest_amplitude()) > max_unseen_share
}

// How far the shaft moves at a height, as a share of how far the upper end does.
fn Span.lean_at(self, height: F64) -> F64 {
  if height > 0.0 { (height / @top).pow(@shape) } else { 0.0 }
}

fn Span.starts_too_slowly_on(self, grid: Grid, study: Study) -> Bool {
  grid.steps_per_second < min_violent_steps_per_second
    and @reach(study.strongest_amplitude()) > violent_reach
}

// Returns none if the numbers are too extreme to simulate.
pub fn Chain.of(study: Study, rope: Rope, floor: Size, load: F64, sway: Sway) -> Chain? {
  require floor < study.floors.size

  span = Span.of(study, rope, floor).loaded(study, rope, load)
  if not span.can_sway_by(sway.amplitude) { return none }
  Chain { span, period: sway.period, grid: try span.grid(study, sway.period) }
}

fn choose_grid(travel_time: F64, period: F64) -> Grid? {
  only_bows = travel_time * min_steps_per_period <= period
  needed = if only_bows { min_segments } else { min_ringing_segments }
  for_sway = try (min_steps_per_period / period).ceil().to_int(1, max_steps_per_second)
  grid_at(max(for_sway, try rate_for(needed, travel_time)), travel_time)
}

// It has about 3% more segments.
fn finer(grid: Grid, travel_time: F64) -> Grid? {
  rate = try rate_for(grid.segments + 2 * (grid.segments / 64 + 1), travel_time)
  grid_at(try StepsPerSecond.of(max(rate, grid.steps_per_second + 1)), travel_time)
}

// The lowest rate that allows so many segments, which is also the one that keeps them best in tune.
// The thousandth is for rounding.
fn rate_for(segments: Int, travel_time: F64) -> StepsPerSecond? {
  rate = (F64(segments) + 0.001) / (travel_time * max_segments_per_step)
  rate.ceil().to_int(1, max_steps_per_second)
}

// The number of segments is even, which puts a point in the middle, where a short rope swings most.
fn grid_at(rate: StepsPerSecond, travel_time: F64) -> Grid? {
  segments = (travel_time * max_segments_per_step * F64(rate) / 2.0).floor() * 2.0
  Grid { segments: try segments.to_int(min_segments, max_segments), steps_per_second: rate }
}
