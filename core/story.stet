// The words of the package's main claim: what may really have happened in a pipeline. Nothing here
// runs, and it calls none of the code that it judges.

import ./description { Connection, Counter, Place, Reading, Site, Stage, TopRate }
import ./report { Advice, Fault, Finding }
import ./series { Period, passed }

// One item that was lost or duplicated. In a stage, it's either an input or an output.
pub data Mishap { fault: Fault, site: Site, is_output: Bool }

// When each item ever passed each counter, and all that went wrong in one period.
pub data Story { passages: Map<Counter, List<Moment>>, period: Period, mishaps: List<Mishap> }

pub spec fn Story.history(self, counter: Counter) -> [Moment] { @passages.get(counter) else [] }

pub spec fn Story.items(self, counter: Counter) -> Int {
  passed(@history(counter), @period.from, @period.to)
}

pub spec fn Story.faults(self, fault: Fault, site: Site) -> Int {
  @mishaps.count(each => each.fault == fault and each.site == site)
}

// How many more items were lost than duplicated at a site.
pub spec fn Story.missing(self, site: Site) -> Int {
  @faults(:loss, site) - @faults(:duplication, site)
}

pub spec fn Story.faults_of_outputs(self, fault: Fault, site: Site) -> Int {
  @mishaps.count(each => each.fault == fault and each.site == site and each.is_output)
}

// Whether every item is accounted for, and no buffer grew or shrank by more than its limit.
pub spec fn Story.fits_description(self, stages: [Stage], connections: [Connection]) -> Bool {
  (every link in connections { @fits_connection(link) }) and every stage in stages {
    @fits_stage(stage)
      and @fits_entry(stage.name, connections.filter(link => link.to == stage.name))
      and @fits_exit(stage, connections.filter(link => link.from == stage.name))
  }
}

pub spec fn Story.fits_connection(self, link: Connection) -> Bool {
  queued = @items(:sent(link.from, link.to))
    - @items(:delivered(link.from, link.to))
    - @missing(Site { place: :connection(link.from, link.to) })
  -link.buffer <= queued <= link.buffer
}

// What a stage holds is counted as it was received, so both sides are multiplied by the ratio.
pub spec fn Story.fits_stage(self, stage: Stage) -> Bool {
  site = Site { place: :stage(stage.name) }
  outputs_missing = @faults_of_outputs(:loss, site) - @faults_of_outputs(:duplication, site)
  discarded = if stage.may_discard { @items(:discarded(stage.name)) } else { 0 }
  kept = @items(:received(stage.name)) - discarded - (@missing(site) - outputs_missing)
  made = @items(:emitted(stage.name)) + outputs_missing
  held = kept * stage.ratio.outputs - made * stage.ratio.inputs
  -stage.buffer * stage.ratio.outputs <= held <= stage.buffer * stage.ratio.outputs
}

pub spec fn Story.fits_entry(self, stage: Text, links: [Connection]) -> Bool {
  links.is_empty()
    or links.sum(link => @items(:delivered(link.from, link.to)))
      == @items(:received(stage)) + @missing(Site { place: :entry(stage) })
}

pub spec fn Story.fits_exit(self, stage: Stage, links: [Connection]) -> Bool {
  match stage.fan_out {
    :split => links.is_empty() or @shares_out(stage.name, none, links)
    :broadcast => every link in links { @shares_out(stage.name, link.to, [link]) }
  }
}

pub spec fn Story.shares_out(self, stage: Text, branch: Text?, links: [Connection]) -> Bool {
  @items(:emitted(stage))
    == links.sum(link => @items(:sent(link.from, link.to)))
      + @missing(Site { place: :exit(stage), branch })
}

// Whether every counter could have given its readings. From one to the next it either ran on, or
// restarted and counted again from zero, having lost any amount. Those that are `outlasting` only
// restart if they show it themselves.
pub spec fn Story.fits_readings(self, readings: [Reading], outlasting: [Counter]) -> Bool {
  every before in readings {
    every after in readings {
      if are_successive(before, after, readings) { @fits_step(before, after, readings, outlasting) }
    }
  }
}

pub spec fn Story.fits_step(
  self,
  before: Reading,
  after: Reading,
  readings: [Reading],
  outlasting: [Counter],
) -> Bool {
  items = passed(@history(after.counter), before.at, after.at)
  is_known = is_marked(after.counter, after.at, readings)
  ran_on = not is_known and after.value == before.value + items
  may_have_restarted = any sign in readings {
    keeper(sign.counter) == keeper(after.counter)
      and (sign.counter == after.counter or not outlasting.has(after.counter))
      and shows_restart(sign, readings)
      and looks_back_on(sign, before.at, after.at, readings)
  }

  ran_on or (may_have_restarted and after.value <= items)
}

// Whether each counter kept its top rate, unless that was advised as too low.
pub spec fn Story.keeps_rates(self, rates: [TopRate], advice: [Advice]) -> Bool {
  every rate in rates {
    @keeps_rate(rate) or any each in advice {
      each.counter == rate.counter and each.reason is :rate_too_low(_, _)
    }
  }
}

pub spec fn Story.keeps_rate(self, rate: TopRate) -> Bool {
  rate.per > 0s and every period: Period {
    passed(@history(rate.counter), period.from, period.to)
      <= rate.burst + (rate.items * (period.to - period.from).micros()).ceil_div(rate.per.micros())
  }
}

pub spec fn are_successive(before: Reading, after: Reading, readings: [Reading]) -> Bool {
  before.counter == after.counter and before.at < after.at and every other in readings {
    other.counter != after.counter or not (before.at < other.at < after.at)
  }
}

pub spec fn is_marked(counter: Counter, at: Moment, readings: [Reading]) -> Bool {
  any each in readings { each.counter == counter and each.at == at and each.restarted }
}

// Whether a reading is marked, or is below the one before it.
pub spec fn shows_restart(reading: Reading, readings: [Reading]) -> Bool {
  reading.restarted or any before in readings {
    are_successive(before, reading, readings) and reading.value < before.value
  }
}

// Whether the time since the counter was last read, if it ever was, overlaps this one.
pub spec fn looks_back_on(reading: Reading, from: Moment, to: Moment, readings: [Reading]) -> Bool {
  from < reading.at and every other in readings {
    other.counter != reading.counter or not (to <= other.at < reading.at)
  }
}

pub spec fn keeper(counter: Counter) -> Text {
  match counter {
    :received(stage) | :emitted(stage) | :discarded(stage) => stage
    :sent(stage, _) | :delivered(_, stage) => stage
  }
}

// Whether a connection arrives at this entry, or leaves by this exit.
pub spec fn meets(site: Site, link: Connection) -> Bool {
  match site.place {
    :entry(stage) => link.to == stage
    :exit(stage) => link.from == stage and (site.branch is none or site.branch == link.to)
    :stage(_) | :connection(_, _) => false
  }
}

// Whether a finding in these places takes in a site. An entry or an exit goes without saying if all
// of its connections are there.
pub spec fn is_among(site: Site, places: [Place], connections: [Connection]) -> Bool {
  places.has(site.place)
    or (site.place is :entry(_) | :exit(_) and every link in connections {
      if meets(site, link) { places.has(:connection(link.from, link.to)) }
    })
}

pub spec fn is_broadcast_exit(place: Place, stages: [Stage]) -> Bool {
  any stage in stages { stage.fan_out is :broadcast and place == :exit(stage.name) }
}

// Whether a finding is true of this story. Its upper bound is on a net amount, and leaves out a
// broadcast's exit, since it may be about only some of the branches there.
pub spec fn Story.bears_out(
  self,
  finding: Finding,
  stages: [Stage],
  connections: [Connection],
) -> Bool {
  among = @mishaps.count(
    each => each.fault == finding.fault and is_among(each.site, finding.places, connections)
  )
  opposite = @mishaps.count(
    each => each.fault != finding.fault and is_among(each.site, finding.places, connections)
  )
  named = @mishaps.count(each => {
    each.fault == finding.fault
      and finding.places.has(each.site.place)
      and each.site.branch is none
      and not is_broadcast_exit(each.site.place, stages)
  })

  1 <= finding.at_least <= among
    and (if finding.at_most is some(most) and opposite == 0 { named <= most })
    and every traffic in finding.evidence {
      traffic.at_least <= @items(traffic.counter)
        and if traffic.at_most is some(most) { @items(traffic.counter) <= most }
    }
}
