// How a promise's pace is put into words.
import locale
import time { Date }
import ../rules/book { Grant }
import ../rules/pace { Pace, Span }

pub view StatusBadge(pace: Pace) {
  status = pace.status()

  <span
    class="badge"
    class.success={not status.needs_attention}
    class.warning={status == :slipping}
    class.danger={status is :behind | :missed}
  >
    match status {
      :slipping | :behind => "{pace.shortfall().with_commas()} behind"
      :missed => "Missed by {pace.remaining().with_commas()}"
      :met | :on_pace => "{status.label}"
    }
  </span>
}

pub fn count_of_target(pace: Pace) -> Text {
  "{pace.count.with_commas()} of {pace.target.with_commas()}"
}

// Says what it would take to keep the promise.
pub fn advice(pace: Pace) -> Text {
  (remaining, days) = (pace.remaining(), pace.span.left())
  if remaining == 0 { return "You've kept this promise." }
  tenths = pace.tenths_needed_weekly() else return "The grant has ended."
  if days < 14 {
    return "{remaining.with_commas()} more in {days.with_noun("day", "days")}."
  }

  "{remaining.with_commas()} to go, which is {tenths / 10}.{tenths % 10} a week."
}

// Says where a grant is in its life.
pub fn time_left(grant: Grant, today: Date) -> Text {
  if grant.is_closed() { return "Final report sent" }
  terms = grant.terms
  if today < terms.start { return "Starts {locale.date(terms.start)}" }
  days = Span.of(grant, today).left()
  if days == 0 { "Ended {locale.date(terms.end)}" } else { "{days.with_noun("day", "days")} left" }
}
