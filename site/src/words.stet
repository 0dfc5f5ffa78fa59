// Sentences that more than one screen uses.
import locale
import time { Date }
import ./rules/book { Grant, Refusal }
import ./rules/report { Report }
import ./rules/terms { Terms }

// Something that's wrong in a form.
pub data Mistake { message: Text }

pub const sent_outside = "Sent outside this log"

pub table refusal(reason: Refusal) -> Str {
  :gone             => "That has been removed, perhaps in another tab."
  :ineligible       => "That grant can't take this entry."
  :in_the_future    => "That day hasn't come yet."
  :name_taken       => "That nickname is taken. If it's the same household, merge the two."
  :already_reported => "That would change a report that has already been sent."
  :pinned           => "That entry has been placed by hand."
  :outside_period   => "That day is outside the grant's unreported period."
  :out_of_date      => "The figures have just changed, so look them over again."
}

// The year is left out only if it's this one, so that a slip in it shows.
pub fn short_date(day: Date, today: Date) -> Text {
  locale.date(day, if day.year == today.year { :month_and_day } else { :medium })
}

pub fn dates(from: Date, through: Date) -> Text { "{locale.date(from)} to {locale.date(through)}" }

// Asks for a day on which the grant's next report could end.
pub fn choose_a_day(grant: Grant, today: Date) -> Text {
  "Choose a day from {dates(grant.unreported_from(), grant.last_day_to_report(today))}."
}

pub fn report_name(report: Report, number: Int) -> Text {
  if report.is_final() { "Final report" } else { "Report {number}" }
}

// Says what a grant covers, as in "Food parcels in Quay or Mill".
pub fn coverage(terms: Terms) -> Text {
  kinds = if terms.kinds is [only] { "{only.label}s" } else { "Visits and food parcels" }
  areas = if terms.areas.is_empty() { "any area" } else { locale.list(terms.areas, :disjunction) }
  "{kinds} in {areas}"
}
