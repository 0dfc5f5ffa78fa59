// How a promise is doing, against a straight line from the grant's first day to its target.
import time { Date }
import ./book { Book, Grant }
import ./help { GrantId }
import ./terms { Measure, Target }

// The calendar has fewer days than this.
type Days = Int where 0 <= it <= 4_000_000

// Today isn't over, so it's one of the days that are left.
pub data Span { gone: Days, total: Days } where gone <= total and total > 0

// A closed grant takes nothing more, so it has no days left, whatever the date.
pub fn Span.of(grant: Grant, today: Date) -> Span {
  terms = grant.terms
  total = time.days_between(terms.start, terms.end) + 1
  if grant.is_closed() { return Span { gone: total, total } }
  Span { gone: time.days_between(terms.start, today).clamp(0, total), total }
}

pub fn Span.left(self) -> Days { @total - @gone }

pub table Status | label: Str | needs_attention: Bool {
  met            | "Met"      | false
  on_pace        | "On pace"  | false
  slipping       | "Slipping" | true
  behind         | "Behind"   | true
  missed         | "Missed"   | true
}

pub data Pace { key measure: Measure, target: Target, count: Size, span: Span }

// How many should have been done by now. Nobody can give part of a parcel, so it's rounded down.
pub fn Pace.due(self) -> Int { @target * @span.gone / @span.total }

pub fn Pace.shortfall(self) -> Int { max(0, @due() - @count) }

pub fn Pace.remaining(self) -> Int { max(0, @target - @count) }

// A promise is only slipping while it's within a tenth of what's due.
pub fn Pace.status(self) -> Status {
  // It's flagged exactly when it's at least one whole unit below the line.
  claim result.needs_attention == ((@count + 1) * @span.total <= @target * @span.gone)

  // It's never called met while it's short, and never called missed while there's time.
  claim (result == :met) == (@count >= @target)
  claim (result == :missed) == (@count < @target and @span.gone == @span.total)

  if @count >= @target { return :met }
  if @span.left() == 0 { return :missed }
  if @shortfall() == 0 { return :on_pace }
  if @shortfall() * 10 <= @due() { :slipping } else { :behind }
}

// The weekly rate that would still reach the target, in tenths. It's none once time is up.
pub fn Pace.tenths_needed_weekly(self) -> Int? {
  // Someone who keeps to it doesn't come up short, and a tenth less wouldn't do.
  claim if result is some(tenths) {
    (tenths - 1) * @span.left() < @remaining() * 70 <= tenths * @span.left()
  }

  if @span.left() == 0 { none } else { (@remaining() * 70).ceil_div(@span.left()) }
}

// A pace for each target that a grant has.
pub fn promises(book: Book, grant: GrantId, today: Date) -> List<Pace> {
  // Once its final report is sent, each promise is met or missed, and no rate is asked for.
  claim if book.grants[grant].is_closed() {
    every pace in result {
      pace.status() is :met | :missed and pace.tenths_needed_weekly() is none
    }
  }

  // Until then, none is called missed while the grant has a day left.
  claim if not book.grants[grant].is_closed() and today <= book.grants[grant].terms.end {
    every pace in result { pace.status() != :missed }
  }

  terms = book.grants[grant].terms
  figures = book.figures(grant, terms.end)
  span = Span.of(book.grants[grant], today)
  Measure.all
    .map(measure => Pace {
      measure,
      target: terms.targets.of(measure),
      count: figures.of(measure),
      span,
    })
    .filter(pace => pace.target > 0)
}
