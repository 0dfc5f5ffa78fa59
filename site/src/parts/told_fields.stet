// Asks what a funder was told outside this log, and shows the report that would be locked.
import locale
import time { Date }
import ../calendar
import ../rules/figures { Figures }
import ../rules/help { GrantId }
import ../rules/preview { Preview }
import ../rules/report { Report, Told }
import ../words { Mistake }
import ./grant_name { GrantName }

// Until a total is typed, the one that was counted stands in.
pub data ToldForm { last_day: Date? = none, households: Text? = none, new_households: Text? = none }

// This is none until the day is one on which the grant's next report could end.
pub fn ToldForm.valid_day(self, preview: Preview, id: GrantId) -> Date? {
  preview.book.draft_report(id, try @last_day, calendar.today).through catch _ { none }
}

pub fn ToldForm.draft(self, preview: Preview, id: GrantId) -> Report? {
  acts = preview.intake.to_lock(preview.book, id)
  preview.book.draft_outside_report(id, acts, try @last_day, calendar.today) catch _ { none }
}

pub fn ToldForm.told(self, draft: Report) -> Told {
  households = total(@households, draft.to_date.households)
  new_households = total(@new_households, draft.to_date.new_households)
  if new_households > households {
    fail Mistake { message: "New households can't be more than Households." }
  }

  Told { through: draft.through, households, new_households }
}

fn total(typed: Text?, counted: Int) -> Int {
  (typed else return counted).trim().bytes.parse_digits(10)
    else fail Mistake { message: "Give each total as a whole number." }
}

fn mistake_in(fields: ToldForm, draft: Report) -> Text? {
  _ = fields.told(draft) catch mistake { return mistake.message }
  none
}

// The totals mean nothing while some of the file's rows are refused.
pub view ToldFields(preview: Preview, id: GrantId, shows_totals: Bool, edit fields: ToldForm) {
  live draft = @fields.draft(preview, id)
  live rows = preview.intake.to_lock(preview.book, id).size

  grant = preview.book.grants[id]

  <div class="card stack told">
    <h2>"Already reported to " <GrantName id={id}/></h2>
    <p>
      "{@rows.with_noun("row", "rows")} will be locked in report {grant.reports.size + 1}, marked “{words.sent_outside}”."
    </p>
    <label>
      "Last day reported to {grant.terms.name}"
      <input type="date" value={edit @fields.last_day}/>
    </label>
    if not grant.can_report(calendar.today) {
      <p class="problem" role="alert">
        "Its next report can't end before {locale.date(grant.unreported_from())}, so wait until then."
      </p>
    } else if @fields.last_day is none {
      <p class="muted">"Give the last day that your reports covered, to see the totals."</p>
    } else if @fields.valid_day(preview, id) is none {
      <p class="problem" role="alert">{words.choose_a_day(grant, calendar.today)}</p>
    } else if @draft is some(draft) {
      if shows_totals { <Totals draft={draft} fields={edit @fields}/> }
    } else {
      <p class="problem" role="alert">
        "The file has rows after that day, which are listed above."
      </p>
    }
  </div>
}

view Totals(draft: Report, edit fields: ToldForm) {
  Figures { households, new_households, visits, parcels } = draft.to_date
  name = draft.terms.name

  <p class="totals">
    <strong>"{words.dates(draft.from, draft.through)}: "</strong>
    "{acts(draft.line(:visits).added, draft.line(:parcels).added)}."
    if draft.reported_before != Figures {} {
      " With your earlier reports, that makes {acts(visits, parcels)}. The totals below take those reports in too."
    }
  </p>
  <div class="fields">
    <label>
      "Households"
      <input
        inputmode="numeric"
        aria-label="Households reported to {name}"
        value={@fields.households else "{households}"}
        on.input={@fields.households = value}
      />
    </label>
    <label>
      "New households"
      <input
        inputmode="numeric"
        aria-label="New households reported to {name}"
        value={@fields.new_households else "{new_households}"}
        on.input={@fields.new_households = value}
      />
    </label>
  </div>
  if mistake_in(@fields, draft) is some(message) { <p class="problem" role="alert">{message}</p> }
  <p class="muted">
    "The log counts {households.with_noun("household", "households")}, {new_households.with_commas()} of them new. If you told the funder something else, put that, and "
    if draft.is_final() {
      "Reports will say what to correct."
    } else {
      "the next report will correct it."
    }
  </p>
  if draft.is_final() {
    <p class="alert warning">
      "This is the final report, so help that isn't in a report will no longer count toward {name}."
    </p>
  }
}

fn acts(visits: Int, parcels: Int) -> Text {
  "{visits.with_noun("visit", "visits")} and {parcels.with_noun("food parcel", "food parcels")}"
}
