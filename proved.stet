// Puts the proofs together, from a user's description and readings to each finding. core/story.stet
// says what it means for a story to fit those, and to bear a finding out.

import ./core/story { Story }
import ./reconciler { Connection, Counter, Pipeline, Reading, Stage, TopRate }

pub proof fn every_finding_is_true(
  stages: [Stage],
  connections: [Connection],
  outlasting: [Counter],
  rates: [TopRate],
  readings: [Reading],
  max_work: Size,
  story: Story,
) {
  require story.fits_description(stages, connections), story.fits_readings(readings, outlasting)

  claim if Pipeline(stages, connections, outlasting, rates) returns pipeline {
    if pipeline.reconcile(readings, max_work) returns report
        and story.keeps_rates(rates, report.advice) {
      every finding in report.findings {
        if finding.period == story.period { story.bears_out(finding, stages, connections) }
      }
    }
  }
}
