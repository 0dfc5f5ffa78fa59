// What a funder is told.
import json { Json }
import time { Date }
import ./figures { Figures }
import ./terms { Measure, Terms }

// A report has its own copy of the terms and the figures, so it reads the same forever.
pub data Report is Json {
  terms: Terms,
  // The charity's name, as the funder is to see it.
  author: Text = "",
  from: Date,
  through: Date,
  sent_on: Date,
  // The totals that the previous report gave.
  reported_before: Figures,
  // The entries behind those totals, counted again. A merge since then can make this smaller.
  recounted: Figures,
  to_date: Figures,
  // How many of its entries are dated before `from`, because they missed an earlier report.
  late_entries: Int,
}

// One row of a report. The funder can add it up: before + correction + added = to date.
pub data Line { before: Int, correction: Int, added: Int, to_date: Int }

pub fn Line.of(before: Int, recounted: Int, to_date: Int) -> Line {
  claim result.before == before and result.to_date == to_date
  claim result.before + result.correction + result.added == result.to_date

  Line { before, correction: recounted - before, added: to_date - recounted, to_date }
}

pub fn Report.line(self, measure: Measure) -> Line {
  Line.of(@reported_before.of(measure), @recounted.of(measure), @to_date.of(measure))
}

pub fn Report.returning_line(self) -> Line {
  Line.of(
    @reported_before.returning_households(),
    @recounted.returning_households(),
    @to_date.returning_households(),
  )
}

pub fn Report.has_correction(self) -> Bool { @recounted != @reported_before }

pub fn Report.is_final(self) -> Bool { @through >= @terms.end }
