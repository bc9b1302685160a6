// Runs a random pipeline one item at a time, and records what really happened to compare with a
// report. The run shares no code with the package.

import graph
import random { Rng }
import reconciler {
  Connection, Counter, Fault, Pipeline, Place, Ratio, Reading, Report, Stage, TopRate,
}
import ./logbook { Logbook }
import ./promises { draw_rate }

pub const last_second = 40

// One item that was lost or duplicated.
pub data Mishap { fault: Fault, place: Place, at: Moment, is_output: Bool }

// With `is_watched`, every stage's counters are read every second, and none restarts. With
// `has_rates`, most counters have top rates, which they keep.
pub data Setup { faults: List<Fault>, is_watched: Bool = false, has_rates: Bool = false }

pub data World {
  setup: Setup,
  stages: List<Stage> = [],
  connections: List<Connection> = [],
  outlasting: List<Counter> = [],
  rates: List<TopRate> = [],
  readings: List<Reading> = [],
  mishaps: List<Mishap> = [],
  now: Moment = Moment.epoch(),

  // Items by stage, before and after copying, and by connection.
  waiting: List<Int> = [],
  ready: List<Int> = [],
  queued: List<Int> = [],
  meters: Map<Counter, Meter> = Map(),
  restarts: List<(Size, Moment)> = [],
}

// From the second `first` to `last`, it's read in one out of `rarity`, or never if that's 0.
pub data Meter {
  stage: Size,
  rarity: Int,
  first: Int = 0,
  last: Int = last_second,
  value: Int,
  has_restarted: Bool = false,

  // When each item really passed it.
  passages: List<Moment> = [],
}

pub fn run(seed: Int, setup: Setup) -> World {
  var rng = random.new(seed), world = World { setup }
  world.build(edit rng)
  for second in 0..=last_second {
    world.now = Moment.from_seconds(second)
    for _ in 0..rng.below(80) { world.act(edit rng) }
    if not setup.is_watched and rng.below(12) == 0 { world.restart(rng.below(world.stages.size)) }
    world.read(edit rng)
  }

  for stage in 0..world.stages.size {
    // The user marks all of a stage's restarts, about half of its counters' or none.
    in_two = rng.below(3)
    own = world.meters.keys().filter(counter => world.meters[counter].stage == stage)
    world.unmark(stage, own.filter(_ => rng.below(2) < in_two))
  }

  if setup.has_rates { world.add_rates(edit rng) }
  world
}

fn World.add_rates(edit self, edit rng: Rng) {
  // Items pass in the second up to the first readings too.
  times = List.filled_by(last_second + 2, i => Moment.from_seconds(i - 1))
  for counter, meter in @meters {
    totals = times.map(time => (time, meter.passages.count(at => at <= time)))
    if draw_rate(edit rng, counter, totals) is some(rate) { @rates.push(rate) }
  }
}

pub fn World.logbook(self) -> Logbook { Logbook(@readings, @outlasting, @rates) }

pub fn World.report(self) -> Report {
  Pipeline(@stages, @connections, @outlasting, @rates).reconcile(@readings)
}

// A stage's name is its position.
fn position(name: Str) -> Size { name.to_int() else panic("a name is a number") }

fn World.build(edit self, edit rng: Rng) {
  count = 1 + rng.below(5)
  for i in 0..count {
    _ = @add_stage(edit rng)
    for to in 1..count {
      if rng.below(10) < (if to == i + 1 { 8 } else if to > i { 3 } else { 1 }) {
        @connect(edit rng, i, to)
      }
    }
  }

  // A loop needs a stage before it and one after.
  for i in 0..count {
    if not @leads_to_end(i, link => (link.to, link.from)) {
      @connect(edit rng, @add_stage(edit rng), i)
    }

    if not @leads_to_end(i, link => (link.from, link.to)) {
      @connect(edit rng, i, @add_stage(edit rng))
    }
  }

  @waiting = List.filled(@stages.size, 0)
  @ready = List.filled(@stages.size, 0)
  @queued = List.filled(@connections.size, 0)
}

// Returns its position.
fn World.add_stage(edit self, edit rng: Rng) -> Size {
  ratio = if rng.below(3) == 0 {
    Ratio { inputs: 1 + rng.below(3), outputs: 1 + rng.below(3) }
  } else {
    Ratio {}
  }

  i = @stages.size
  name = "{i}"
  stage = Stage {
    name,
    buffer: ratio.inputs + rng.below(3),
    ratio,
    fan_out: if rng.below(3) == 0 { :broadcast } else { :split },
    may_discard: rng.below(3) == 0,
  }

  @stages.push(stage)
  @add_meter(edit rng, :received(name), i, 4)
  @add_meter(edit rng, :emitted(name), i, 4)
  if stage.may_discard { @add_meter(edit rng, :discarded(name), i, 4) }
  i
}

fn World.connect(edit self, edit rng: Rng, from: Size, to: Size) {
  @connections.push(Connection { from: "{from}", to: "{to}", buffer: 1 + rng.below(3) })
  @add_meter(edit rng, :sent("{from}", "{to}"), from, 1)
  @add_meter(edit rng, :delivered("{from}", "{to}"), to, 1)
}

// Whether following connections in some direction can lead to a stage that has no more of them.
fn World.leads_to_end(self, stage: Size, ends_of: fn(Connection) -> (Text, Text)) -> Bool {
  links = @connections.map(ends_of)
  reached = graph.reachable<Text>(
    ["{stage}"],
    name => links.filter(link => link.0 == name).map(link => link.1),
  )
  reached.any(name => not links.any(link => link.0 == name))
}

fn World.add_meter(edit self, edit rng: Rng, counter: Counter, stage: Size, in_five: Int) {
  rarity = if @setup.is_watched { 1 } else if rng.below(5) < in_five { 1 + rng.below(5) } else { 0 }
  var meter = Meter { stage, rarity, value: rng.below(20) }
  if not @setup.is_watched and rng.below(8) == 0 { meter.first = rng.below(last_second / 2) }
  if not @setup.is_watched and rng.below(8) == 0 { meter.last -= rng.below(last_second / 2) }
  if rng.below(6) == 0 { @outlasting.push(counter) }
  @meters[counter] = meter
}

fn World.count(edit self, counter: Counter) {
  edit meter = @meters.get(counter) else panic("build added it")
  meter.value += 1
  meter.passages.push(@now)
}

// Whether a stage stays within its buffer limit with these extra items.
fn World.has_room(self, i: Size, inputs: Int, outputs: Int) -> Bool {
  stage = @stages[i]
  (@waiting[i] + inputs) * stage.ratio.outputs + (@ready[i] + outputs) * stage.ratio.inputs
    <= stage.buffer * stage.ratio.outputs
}

fn World.act(edit self, edit rng: Rng) {
  i = rng.below(@stages.size)
  stage = copy @stages[i]
  match rng.below(20) {
    0..=7 => @receive(edit rng, i)
    8..=16 => @emit(edit rng, i)
    17 => if stage.may_discard and @waiting[i] > 0 {
      @waiting[i] -= 1
      @count(:discarded(stage.name))
    }
    else => if rng.choice(@setup.faults) is some(fault) { @break_something(edit rng, fault, i) }
  }

  if @waiting[i] >= stage.ratio.inputs and rng.below(2) == 0 {
    @waiting[i] -= stage.ratio.inputs
    @ready[i] += stage.ratio.outputs
  }
}

fn World.connections_where(self, test: fn(Connection) -> Bool) -> List<Int> {
  List.filled_by(@connections.size, c => c).filter(c => test(@connections[c]))
}

fn World.receive(edit self, edit rng: Rng, i: Size) {
  if not @has_room(i, 1, 0) { return }
  if rng.choice(@connections_where(c => position(c.to) == i)) is some(c) {
    if @queued[c] == 0 { return }
    @queued[c] -= 1
    @count(:delivered(@connections[c].from, @connections[c].to))
  }

  @waiting[i] += 1
  @count(:received(@stages[i].name))
}

fn World.emit(edit self, edit rng: Rng, i: Size) {
  var routes = @connections_where(c => position(c.from) == i)
  if @stages[i].fan_out is :split and rng.choice(routes) is some(route) { routes = [route] }
  if @ready[i] == 0 or routes.any(c => @queued[c] == @connections[c].buffer) { return }
  @ready[i] -= 1
  @count(:emitted(@stages[i].name))
  for c in routes {
    @queued[c] += 1
    @count(:sent(@connections[c].from, @connections[c].to))
  }
}

fn World.break_something(edit self, edit rng: Rng, fault: Fault, i: Size) {
  change = if fault is :loss { -1 } else { 1 }
  var place = Place.stage(@stages[i].name), is_output = false
  match rng.below(3) {
    0 if @waiting[i] > 0 and @has_room(i, change, 0) => @waiting[i] += change
    1 if @ready[i] > 0 and @has_room(i, 0, change) => {
      @ready[i] += change
      is_output = true
    }
    else => {
      c = rng.choice(@connections_where(each => position(each.from) == i)) else return
      if @queued[c] == 0 or @queued[c] + change > @connections[c].buffer { return }
      @queued[c] += change
      place = :connection(@connections[c].from, @connections[c].to)
    }
  }

  @mishaps.push(Mishap { fault, place, at: @now, is_output })
}

fn World.restart(edit self, stage: Size) {
  @restarts.push((stage, @now))
  for counter, edit meter in @meters {
    if meter.stage == stage and not @outlasting.has(counter) {
      meter = Meter { ..meter, value: 0, has_restarted: true }
    }
  }
}

fn World.read(edit self, edit rng: Rng) {
  for counter, edit meter in @meters {
    if not (meter.first <= @now.seconds() <= meter.last) { continue }
    if meter.rarity == 0 or rng.below(meter.rarity) > 0 { continue }
    restarted = replace(edit meter.has_restarted, false)
    @readings.push(Reading { counter, at: @now, value: meter.value, restarted })
  }
}

// Takes the marks off some of a stage's counters, if each of its restarts would still show on one.
fn World.unmark(edit self, stage: Size, counters: [Counter]) {
  var signs = List<(Moment, Moment)>()
  for counter, meter in @meters {
    if meter.stage != stage { continue }
    var (since, value) = (Moment.epoch() - 1s, 0)
    for reading in @readings.filter(each => each.counter == counter) {
      if reading.value < value or (reading.restarted and not counters.has(counter)) {
        signs.push((since, reading.at))
      }

      (since, value) = (reading.at, reading.value)
    }
  }

  for (restarted, at) in @restarts {
    if restarted == stage and not signs.any(((from, to)) => from < at <= to) { return }
  }

  for edit reading in @readings {
    if counters.has(reading.counter) { reading.restarted = false }
  }
}
