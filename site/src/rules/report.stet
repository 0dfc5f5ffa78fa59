// What a funder is told.
import json { Json }
import time { Date }
import ./figures { Figures }
import ./terms { Measure, Terms }

// A report has its own copy of the terms and the figures, so it reads the same forever.
pub data Report is Json {
  terms: Terms,
  // The charity's name, as the funder is to see it.
  author: Text = "",
  from: Date,
  through: Date,
  sent_on: Date,
  // The totals that the previous report gave.
  reported_before: Figures,
  // The entries behind those totals, counted again. A merge since then can make this smaller.
  recounted: Figures,
  to_date: Figures,
  // How many of its entries are dated before `from`, because they missed an earlier report.
  late_entries: Int,
  // The funder had it before this log did, so `sent_on` is just the day that it was locked.
  is_outside: Bool = false,
}

// What a funder was told outside this log. Its visits and parcels are counted from the entries.
pub data Told { through: Date, households: Int, new_households: Int }
  where 0 <= new_households <= households

// One row of a report. The funder can add it up: before + correction + added = to date.
pub data Line { before: Int, correction: Int, added: Int, to_date: Int }

pub fn Line.of(before: Int, recounted: Int, to_date: Int) -> Line {
  claim result.before == before and result.to_date == to_date
  claim result.before + result.correction == recounted
  claim result.before + result.correction + result.added == result.to_date

  Line { before, correction: recounted - before, added: to_date - recounted, to_date }
}

pub fn Report.line(self, measure: Measure) -> Line {
  claim match measure {
    :households => @is_shown_by(result, it => it.households)
    :new_households => @is_shown_by(result, it => it.new_households)
    :visits => @is_shown_by(result, it => it.visits)
    :parcels => @is_shown_by(result, it => it.parcels)
  }

  Line.of(@reported_before.of(measure), @recounted.of(measure), @to_date.of(measure))
}

pub fn Report.returning_line(self) -> Line {
  claim @is_shown_by(result, it => it.households - it.new_households)

  Line.of(
    @reported_before.returning_households(),
    @recounted.returning_households(),
    @to_date.returning_households(),
  )
}

// Read from left to right, the line's running total goes through the report's three figures.
spec fn Report.is_shown_by(self, line: Line, figure: fn(Figures) -> Int) -> Bool {
  line.before == figure(@reported_before)
    and line.before + line.correction == figure(@recounted)
    and line.before + line.correction + line.added == figure(@to_date)
    and line.to_date == figure(@to_date)
}

pub fn Report.has_correction(self) -> Bool {
  // The column of corrections is hidden without this, and the rows would then not add up.
  claim result == any measure: Measure { @recounted.of(measure) != @reported_before.of(measure) }

  @recounted != @reported_before
}

pub fn Report.is_final(self) -> Bool { @through >= @terms.end }
