// Lists the ways that a study's ropes hang, so that ropes which hang alike can share a run.

import ./chain { Span, gravity }
import ./study { Rope, Study, is_sound }
import ./sweep { trial_position }

// Returns the distinct spans, and an id for each floor, rope and load, which is its span's index.
// Most ropes don't carry the car's load, some don't move with the car, and those on the
// counterweight's side often mirror those on the car's.
pub fn list_spans(study: Study) -> (List<Span>, List<Int>) {
  proved require is_sound(study)

  claim result.1.size == study.floors.size * study.ropes.size * study.loads.size
  claim are_own_spans(study, result.0, result.1)

  var list = SpanList {}, span_ids = List<Int>()
  span_ids.reserve(study.floors.size * study.ropes.size * study.loads.size)
  for floor in 0..study.floors.size {
    invariant span_ids.size == span_position(study, floor, 0, 0)

    for at, rope in study.ropes {
      invariant span_ids.size == span_position(study, floor, at, 0)

      empty = Span.of(study, rope, floor)
      var empty_id: Int? = none
      for nth, load in study.loads {
        invariant span_ids.size == span_position(study, floor, at, nth)
        invariant are_own_spans(study, list.spans, span_ids)
        invariant if empty_id is some(id) { is_at(list.spans, id, empty) }

        if rope.load_share * load > 0.0 {
          span_ids.push(list.add(empty.loaded(study, rope, load)))
        } else {
          proof no_load_changes_nothing(study, rope, floor, load)
          id = empty_id else list.share(empty)
          span_ids.push(id)
          empty_id = id
        }
      }
    }
  }

  (list.spans, span_ids)
}

pub spec fn are_own_spans(study: Study, spans: [Span], span_ids: [Int]) -> Bool {
  every floor in 0..study.floors.size {
    every at, rope in study.ropes {
      every nth, load in study.loads {
        if span_ids.get(span_position(study, floor, at, nth)) is some(id) {
          is_at(spans, id, Span.of(study, rope, floor).loaded(study, rope, load))
        }
      }
    }
  }
}

// Where a span's id is in their list. They go by floor, and then as a floor's trials do.
pub spec fn span_position(study: Study, floor: Int, rope: Int, load: Int) -> Int {
  floor * study.ropes.size * study.loads.size + trial_position(study, rope, load)
}

proof fn no_load_changes_nothing(study: Study, rope: Rope, floor: Size, load: F64) {
  require floor < study.floors.size, rope.tension > 0.0, 0.0 <= rope.load_share <= 1.0
  require 0.0 <= load < F64.infinity(), not (rope.load_share * load > 0.0)

  spec empty = Span.of(study, rope, floor)
  claim identical(empty.loaded(study, rope, load), empty)

  lowest = min(study.height_of(rope.lower, 0), study.height_of(rope.lower, study.floors.size - 1))
  trailing = rope.trailing_mass_per_metre * (empty.bottom - lowest)
  zero_adds_nothing(rope.load_share * load, rope.load_share * 0.0, trailing, rope.tension)
}

// The two zeros may have different signs.
proof fn zero_adds_nothing(zero: F64, other: F64, mass: F64, tension: F64) {
  require zero == 0.0, other == 0.0, tension > 0.0

  claim identical(tension + gravity * (zero + mass), tension + gravity * (other + mass))
}

pub spec fn is_at(spans: [Span], id: Int, span: Span) -> Bool {
  0 <= id < spans.size and identical(spans[id], span)
}

type SpanKey = [u64; 8]

type SpanList { spans: List<Span> = [], shared: Map<SpanKey, Int> = Map() }
  claim every key, id in @shared { 0 <= id < @spans.size and key == key_of(@spans[id]) }

fn SpanList.add(edit self, span: Span) -> Int {
  claim identical(@spans, old @spans + [span]) and result == (old @spans).size

  @spans.push(span)
  @spans.size - 1
}

// Returns the id of a span that's the same in every way, which is added if there's none.
fn SpanList.share(edit self, span: Span) -> Int {
  claim is_at(@spans, result, span)
  claim identical(@spans, old @spans) or identical(@spans, old @spans + [span])

  id = @shared.get_or_insert(key_of(span), @spans.size)
  if id == @spans.size { @spans.push(span) }
  id
}

fn key_of(span: Span) -> SpanKey {
  Span { bottom, top, bottom_speed, travel_time, damping, clearance, shape, top_lean } = span
  [
    bottom.bits(),
    top.bits(),
    bottom_speed.bits(),
    travel_time.bits(),
    damping.bits(),
    clearance.bits(),
    shape.bits(),
    top_lean.bits(),
  ]
}
