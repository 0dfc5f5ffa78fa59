// How a promise is doing, against a straight line from the grant's first day to its target.
import time { Date }
import ./book { Book, Grant }
import ./help { GrantId }
import ./terms { Measure, Target }

// The calendar has fewer days than this.
type Days = Int where 0 <= it <= 4_000_000

// Today isn't over, so it's one of the days that are left.
pub data Span { gone: Days, total: Days } where gone <= total and total > 0

// A closed grant takes nothing more, so it has no days left, whatever the date.
pub fn Span.of(grant: Grant, today: Date) -> Span {
  // Both of the grant's dates are among its days, and a day has gone once it's before today.
  spec first = grant.terms.start.day_number()
  spec last = grant.terms.end.day_number()
  spec now = today.day_number()
  claim result.total == last - first + 1
  claim result.gone
    == if grant.is_closed() or now > last { result.total } else { max(0, now - first) }

  terms = grant.terms
  total = time.days_between(terms.start, terms.end) + 1
  if grant.is_closed() { return Span { gone: total, total } }
  Span { gone: time.days_between(terms.start, today).clamp(0, total), total }
}

pub fn Span.left(self) -> Days { @total - @gone }

pub table Status | label: Str | needs_attention: Bool {
  met            | "Met"      | false
  on_pace        | "On pace"  | false
  slipping       | "Slipping" | true
  behind         | "Behind"   | true
  missed         | "Missed"   | true
}

pub data Pace { key measure: Measure, target: Target, count: Size, span: Span }

// How many should have been done by now. Nobody can give part of a parcel, so it's rounded down.
pub fn Pace.due(self) -> Int {
  claim result * @span.total <= @target * @span.gone < (result + 1) * @span.total

  @target * @span.gone / @span.total
}

pub fn Pace.shortfall(self) -> Int {
  // That many more would leave it less than a whole unit below the line, and one fewer wouldn't.
  claim result >= 0 and (@count + result + 1) * @span.total > @target * @span.gone
  claim result == 0 or (@count + result) * @span.total <= @target * @span.gone

  max(0, @due() - @count)
}

pub fn Pace.remaining(self) -> Int {
  claim if @count >= @target { result == 0 } else { @count + result == @target }

  max(0, @target - @count)
}

// A promise is only slipping while it's within a tenth of what's due.
pub fn Pace.status(self) -> Status {
  // It's flagged exactly when it's at least one whole unit below the line.
  claim result.needs_attention == ((@count + 1) * @span.total <= @target * @span.gone)

  // It's never called met while it's short, and never called missed while there's time.
  claim (result == :met) == (@count >= @target)
  claim (result == :missed) == (@count < @target and @span.gone == @span.total)
  claim if result is :slipping | :behind { (result == :slipping) == (@count * 10 >= @due() * 9) }

  if @count >= @target { return :met }
  if @span.left() == 0 { return :missed }
  if @shortfall() == 0 { return :on_pace }
  if @shortfall() * 10 <= @due() { :slipping } else { :behind }
}

// The weekly rate that would still reach the target, in tenths. It's none once time is up.
pub fn Pace.tenths_needed_weekly(self) -> Int? {
  claim (result is none) == (@span.gone == @span.total)

  // Someone who keeps to it doesn't come up short, and a tenth less wouldn't do.
  claim if result is some(tenths) {
    (tenths - 1) * @span.left() < @remaining() * 70 <= tenths * @span.left()
  }

  if @span.left() == 0 { none } else { (@remaining() * 70).ceil_div(@span.left()) }
}

// A pace for each target that a grant has.
pub fn promises(book: Book, grant: GrantId, today: Date) -> List<Pace> {
  // Each target that was set has one pace, with the grant's own count of that very thing.
  spec promised = book.grants[grant].terms.targets
  spec done = book.figures(grant, book.grants[grant].terms.end)
  claim is_followed(result, :households, promised.households, done.households)
  claim is_followed(result, :new_households, promised.new_households, done.new_households)
  claim is_followed(result, :visits, promised.visits, done.visits)
  claim is_followed(result, :parcels, promised.parcels, done.parcels)
  claim every pace in result { pace.span == Span.of(book.grants[grant], today) }

  // Once its final report is sent, each promise is met or missed, and no rate is asked for.
  claim if book.grants[grant].is_closed() {
    every pace in result {
      pace.status() is :met | :missed and pace.tenths_needed_weekly() is none
    }
  }

  // Until then, none is called missed while the grant has a day left.
  claim if not book.grants[grant].is_closed() and today <= book.grants[grant].terms.end {
    every pace in result { pace.status() != :missed }
  }

  terms = book.grants[grant].terms
  figures = book.figures(grant, terms.end)
  span = Span.of(book.grants[grant], today)
  Measure.all
    .map(measure => Pace {
      measure,
      target: terms.targets.of(measure),
      count: figures.of(measure),
      span,
    })
    .filter(pace => pace.target > 0)
}

spec fn is_followed(paces: [Pace], measure: Measure, target: Int, count: Int) -> Bool {
  paces.count(pace => pace.measure == measure) == (if target > 0 { 1 } else { 0 })
    and every pace in paces {
      if pace.measure == measure { pace.target == target and pace.count == count }
    }
}
