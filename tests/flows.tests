// Draws pipelines with ratios, discards, splits, broadcasts and merges, whose traffic is steady and
// whose buffers fill and drain. Time is counted in ticks of 10 ms.

import random { Rng }
import reconciler {
  Connection, Counter, Fault, Period, Pipeline, Place, Ratio, Reading, Report, Stage, TopRate,
}
import ./logbook { keeper }
import ./promises { draw_rate }

pub const ticks_per_minute = 6000

// A buffer that fills and drains by turns, by an item every `slowness` ticks.
pub data Tide { limit: Int, slowness: Int, phase: Int }

pub fn Tide.level(self, tick: Int) -> Int {
  ((@phase + tick / @slowness) % (2 * @limit) - @limit).abs()
}

pub fn draw_tide(edit rng: Rng, limit: Int) -> Tide {
  Tide { limit, slowness: 1 + rng.below(10), phase: rng.below(2 * limit) }
}

// When a counter is read: each minute, on time or not, and perhaps at an offset of its own.
pub fn draw_ticks(edit rng: Rng, minutes: Int, has_offsets: Bool) -> List<Int> {
  jitter = [0, 1, 5, 1000][rng.below(4)]
  offset = if has_offsets and rng.below(4) == 0 { rng.below(ticks_per_minute) } else { 0 }
  List.filled_by(minutes, k => (k + 1) * ticks_per_minute + offset + rng.between(-jitter, jitter))
}

// Items that are lost or duplicated in each tick after `from`, up to `to`. In a stage, they're
// either inputs or outputs.
pub data Leak {
  fault: Fault,
  place: Place,
  per_tick: Int,
  is_of_outputs: Bool,
  from: Int = 0,
  to: Int = 1 << 40,
}

fn Leak.total(self, tick: Int) -> Int { @per_tick * (tick.clamp(@from, @to) - @from) }

pub fn Leak.during(self, period: Period) -> Int {
  @total(period.to.ms() / 10) - @total(period.from.ms() / 10)
}

// Each stage comes after those that feed it.
pub data Flow {
  stages: List<Stage> = [],
  connections: List<Connection> = [],
  tides: Map<Place, Tide> = Map(),
  leaks: List<Leak> = [],
  rates: List<TopRate> = [],
}

// This is enough to leave every place several items in each tick.
const source_per_tick = 20_000

pub fn draw_flow(edit rng: Rng, stage_count: Int) -> Flow {
  var flow = Flow {}
  limit = 1 + rng.below(1 << rng.below(16))
  for i in 0..stage_count {
    name = "{i}"
    ratio = if rng.below(2) == 0 {
      Ratio {}
    } else {
      Ratio { inputs: 1 + rng.below(3), outputs: 1 + rng.below(3) }
    }

    flow.tides[:stage(name)] = draw_tide(edit rng, limit)
    flow.stages.push(Stage {
      name,
      buffer: limit + ratio.inputs - 1,
      ratio,
      fan_out: if rng.below(2) == 0 { :broadcast } else { :split },
      may_discard: rng.below(3) == 0,
    })

    feeder = rng.below(max(i, 1))
    for from in 0..i {
      if from != feeder and rng.below(4) > 0 { continue }
      flow.connections.push(Connection { from: "{from}", to: name, buffer: limit })
      flow.tides[:connection("{from}", name)] = draw_tide(edit rng, limit)
    }
  }

  flow
}

// A leak in any place, which takes about one item of each `one_in` there.
pub fn Flow.draw_leak(self, edit rng: Rng, fault: Fault, one_in: Int) -> Leak {
  place = rng.choice(@tides.keys()) else panic("there's a stage")
  is_of_outputs = rng.below(2) == 0
  counter: Counter = match place {
    :connection(from, to) => :sent(from, to)
    :stage(name) | :entry(name) | :exit(name) => if is_of_outputs {
      :emitted(name)
    } else {
      :received(name)
    }
  }

  traffic = @values(ticks_per_minute)[counter] - @values(0)[counter]
  Leak { fault, place, per_tick: traffic.ceil_div(ticks_per_minute * one_in), is_of_outputs }
}

// What a place is holding, and what it has lost on the side of its inputs or its outputs.
fn Flow.withheld(self, place: Place, tick: Int, is_of_outputs: Bool) -> Int {
  held = if is_of_outputs { 0 } else { @tides[place].level(tick) }
  held + @leaks.sum(leak => {
    is_here = leak.place == place and leak.is_of_outputs == is_of_outputs
    if not is_here { 0 } else if leak.fault is :loss { leak.total(tick) } else { -leak.total(tick) }
  })
}

// What each counter shows at a tick.
fn Flow.values(self, tick: Int) -> Map<Counter, Int> {
  var values = Map<Counter, Int>()
  for stage in @stages {
    name = stage.name
    received = values.get_or_insert(:received(name), 100_000_000 + source_per_tick * tick)
    discarded = if stage.may_discard { received / 7 } else { 0 }
    if stage.may_discard { values[:discarded(name)] = discarded }
    batches = (received - discarded - @withheld(:stage(name), tick, false)) / stage.ratio.inputs
    emitted = batches * stage.ratio.outputs - @withheld(:stage(name), tick, true)
    values[:emitted(name)] = emitted

    leaving = @connections.filter(link => link.from == name)
    for i, link in leaving {
      place = Place.connection(name, link.to)
      sent = if stage.fan_out is :split { (emitted + i) / leaving.size } else { emitted }
      delivered = sent - @withheld(place, tick, false) - @withheld(place, tick, true)
      values[:sent(name, link.to)] = sent
      values[:delivered(name, link.to)] = delivered
      values.get_or_insert(:received(link.to), 0) += delivered
    }
  }

  values
}

// Reads every stage's counters, and those of about one connection's end in four.
pub fn Flow.draw_readings(self, edit rng: Rng, minutes: Int, has_offsets: Bool) -> List<Reading> {
  var readings = List<Reading>(), ticks = List<Int>(), by_tick = Map<Int, Map<Counter, Int>>()
  for counter, _ in @values(0) {
    if counter is :sent(_, _) | :delivered(_, _) and rng.below(4) > 0 { continue }
    if ticks.is_empty() or rng.below(3) == 0 { ticks = draw_ticks(edit rng, minutes, has_offsets) }
    for tick in ticks {
      value = by_tick.get_or_insert_by(tick, () => @values(tick))[counter]
      readings.push(Reading { counter, at: Moment.from_ms(10 * tick), value })
    }
  }

  readings
}

// Gives most counters top rates, which they keep from any of these readings to any other.
pub fn Flow.add_rates(edit self, edit rng: Rng, readings: [Reading]) {
  times = Set.of(readings.map(reading => reading.at)).keys().sorted()
  values = times.map(time => (time, @values(time.ms() / 10)))
  @rates = @values(0).keys().filter_map(counter => {
    draw_rate(edit rng, counter, values.map(((time, all)) => (time, all[counter])))
  })
}

// Starts a stage's counters again from zero at a tick.
pub fn Flow.restart(self, edit readings: List<Reading>, stage: Str, tick: Int) {
  values = @values(tick)
  for edit reading in readings {
    if keeper(reading.counter) == stage and reading.at.ms() > 10 * tick {
      reading.value -= values[reading.counter]
    }
  }
}

pub fn Flow.report(self, readings: [Reading]) -> Report {
  Pipeline(@stages, @connections, rates: @rates).reconcile(readings)
}
