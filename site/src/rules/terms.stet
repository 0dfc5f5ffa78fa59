// What a funder has agreed to: the dates, the areas, the kinds of help and the targets.
import json { Json }
import time { Date }
import ./help { Help, Kind, Name }

pub const max_target = 1_000_000

// A target of 0 means that nothing was promised.
pub type Target = Int where 0 <= it <= max_target

pub table Measure | label: Str       | noun: Str       | plural: Str {
  households      | "Households"     | "household"     | "households"
  new_households  | "New households" | "new household" | "new households"
  visits          | "Visits"         | "visit"         | "visits"
  parcels         | "Food parcels"   | "food parcel"   | "food parcels"
}

// A grant has no figure for help that it doesn't pay for.
pub fn Measure.is_paid_for(self, kinds: [Kind]) -> Bool {
  (self != :visits or kinds.has(:visit)) and (self != :parcels or kinds.has(:parcel))
}

pub data Targets is Json {
  households: Target = 0,
  new_households: Target = 0,
  visits: Target = 0,
  parcels: Target = 0,
}

pub fn Targets.of(self, measure: Measure) -> Target {
  match measure {
    :households => @households
    :new_households => @new_households
    :visits => @visits
    :parcels => @parcels
  }
}

pub table Schedule | label: Str     | months: Int? {
  monthly          | "Monthly"      | 1
  quarterly        | "Quarterly"    | 3
  half_yearly      | "Twice a year" | 6
  yearly           | "Yearly"       | 12
  at_end           | "At the end"   | none
}

// Both dates are part of the grant. A grant that lists no areas covers all of them.
pub data Terms is Json {
  name: Name,
  start: Date,
  end: Date,
  areas: List<Text> = [],
  kinds: List<Kind> = [:visit, :parcel],
  targets: Targets = Targets {},
  schedule: Schedule = :quarterly,
} where start <= end

// This is what "eligible" means, wherever the log says it.
pub fn Terms.covers(self, help: Help) -> Bool {
  // The book's claims call this too, so they can't catch a slip in it. These can.
  spec is_outside_dates = help.day < @start or help.day > @end
  spec is_outside_areas = @areas.size > 0 and every area in @areas { area != help.area }
  spec is_unpaid_kind = every kind in @kinds { kind != help.kind }
  claim result == not (is_outside_dates or is_outside_areas or is_unpaid_kind)

  @start <= help.day <= @end
    and (@areas.is_empty() or @areas.has(help.area))
    and @kinds.has(help.kind)
}

// Why a grant can't take an entry.
pub type Obstacle = too_early | too_late | wrong_area | wrong_kind | closed

pub fn Terms.obstacle(self, help: Help) -> Obstacle? {
  // A reason is given exactly when the help is ineligible.
  claim (result is none) == @covers(help)

  // And it's a true one.
  claim match result {
    some(:too_early) => help.day < @start
    some(:too_late) => help.day > @end
    some(:wrong_area) => @areas.size > 0 and every area in @areas { area != help.area }
    some(:wrong_kind) => every kind in @kinds { kind != help.kind }
    some(:closed) => false
    none => true
  }

  if help.day < @start { return :too_early }
  if help.day > @end { return :too_late }
  if not @areas.is_empty() and not @areas.has(help.area) { return :wrong_area }
  if not @kinds.has(help.kind) { return :wrong_kind }
  none
}

// A few days that are left over at a grant's end belong to the report before them.
const shortest_period = 14

// The last day of the first reporting period that ends after `reported`. Periods are counted from
// the grant's start, so one early or late report doesn't move the rest.
pub fn Terms.period_end_after(self, reported: Date?) -> Date {
  claim result <= @end
  claim if reported is some(day) and day < @end { day < result }

  months = @schedule.months else return @end
  var periods = 1
  loop {
    last_day = @start.plus_months(months * periods)?.plus_days(-1) else return @end
    if time.days_between(last_day, @end) < shortest_period { return @end }
    if reported is none or reported is some(day) and day < last_day { return last_day }
    periods += 1
  }
}
