// A report as the funder sees it: on the page, as plain text and as a spreadsheet. It has only
// totals, and no nicknames or notes.
import csv
import fields
import locale
import extra/data_table { column }
import ../rules/report { Line, Report }
import ../rules/terms { Measure }
import ../words

pub data Row { label: Text, before: Int, correction: Int, added: Int, to_date: Int, target: Int? }

pub Row is fields.Fields

fn Row.of(label: Str, line: Line, target: Int) -> Row {
  Line { before, correction, added, to_date } = line
  Row { label, before, correction, added, to_date, target: if target > 0 { target } else { none } }
}

fn rows(report: Report) -> List<Row> {
  var found = List<Row>()
  for measure in Measure.all {
    if not measure.is_paid_for(report.terms.kinds) { continue }
    found.push(Row.of(measure.label, report.line(measure), report.terms.targets.of(measure)))
    if measure == :new_households {
      found.push(Row.of("Returning households", report.returning_line(), 0))
    }
  }

  found
}

fn title(report: Report, number: Int) -> Text {
  "{words.report_name(report, number)} to {report.terms.name}"
}

fn notes(report: Report) -> List<Text> {
  var found: List<Text> = [
    "The grant covers {words.dates(report.terms.start, report.terms.end)}. Each household is counted once in that time, in the first report that includes it. It is new if we had not helped it before the grant began.",
    "None of this help is claimed under another grant.",
  ]
  if report.late_entries > 0 {
    found.push(
      "The additions include {report.late_entries.with_noun("act", "acts")} of help from before {locale.date(report.from)} that we had not yet reported."
    )
  }

  if report.has_correction() {
    found.push(
      "The corrections are to our earlier reports, after we learned more about some households, such as that two records were of the same one."
    )
  }

  found
}

fn signed(number: Int) -> Text {
  if number > 0 { "+{number}" } else { "{number}" }
}

pub fn as_text(report: Report, number: Int) -> Text {
  heading: List<Text> = [
    title(report, number),
    report.author,
    words.dates(report.from, report.through),
    if report.is_outside { words.sent_outside } else { "" },
  ]
  figures = rows(report).map(row => {
    correction = if row.correction == 0 { "" } else { ", {signed(row.correction)} correction" }
    target = if row.target is some(count) { " (target {count})" } else { "" }
    "{row.label}: {row.added} added{correction}, {row.to_date} so far{target}"
  })

  [heading.filter(line => not line.is_empty()), figures, notes(report)]
    .map(it => it.join("\n"))
    .join("\n\n")
}

pub fn as_spreadsheet(report: Report) -> Text {
  var out = csv.Writer.for_people(',')
  out.write_row([
    "Grant", "From", "To", "Measure", "Reported before", "Correction", "Added", "Total so far",
    "Target",
  ])
  for row in rows(report) {
    about: List<Text> = [report.terms.name, "{report.from}", "{report.through}", row.label]
    counts = [row.before, row.correction, row.added, row.to_date].map(count => "{count}")
    out.write_row(about + counts + [row.target.map(count => "{count}") else ""])
  }

  out.take_text()
}

pub view ReportSheet(report: Report, number: Int, is_draft: Bool) {
  live columns = [
    column("label", "Measure", sortable: false),
    column("before", "Reported before", sortable: false),
    column("correction", "Correction", sortable: false),
    column("added", "Added", sortable: false),
    column("to_date", "Total so far", sortable: false),
    column("target", "Target", sortable: false),
  ].filter(
    it => (it.field != "before" or number > 1)
      and (it.field != "correction" or report.has_correction())
  )
  live table = data_table.table(rows(report), row => row.label, @columns)

  <article class="card sheet">
    <header>
      <div>
        if not report.author.is_empty() { <p class="author">{report.author}</p> }
        <h2>{title(report, number)}</h2>
        <p class="period">{words.dates(report.from, report.through)}</p>
      </div>
      <p class="stamp" class.draft={is_draft}>
        if is_draft {
          "Draft"
        } else if report.is_outside {
          {words.sent_outside}
        } else {
          "Sent {locale.date(report.sent_on)}"
        }
      </p>
    </header>
    <data_table.Table table={@table} label="Totals">
      view cell(row, field) {
        match field {
          "correction" => "{signed(row.correction)}"
          "to_date" => <strong>{row.to_date.with_commas()}</strong>
          else => "{@table.cell_text(row, field)}"
        }
      }
    </data_table.Table>
    <div class="notes">
      for note in notes(report) { <p>{note}</p> }
    </div>
  </article>
}
