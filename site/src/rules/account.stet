// A grant's running totals while entries are shared out, and what one more or one fewer is worth.
import time { Date }
import ./book { Book }
import ./help { GrantId, Help, Kind, NicknameId }
import ./need { Need }
import ./pace { Pace, Span }
import ./terms { Measure }

// What the measures see of an entry.
pub data Act { household: NicknameId, kind: Kind }

pub fn Act.of(book: Book, help: Help) -> Act {
  Act { household: book.household_of(help.nickname), kind: help.kind }
}

pub type Account {
  pub readonly grant: GrantId,
  // There's one for each measure, in the order of `Measure.all`.
  paces: List<Pace>,
  returning: Set<NicknameId>,
  acts_by_household: Map<NicknameId, Int> = Map(),
}

pub fn Account.empty(book: Book, grant: GrantId, today: Date) -> Account {
  claim result.grant == grant

  terms = book.grants[grant].terms
  span = Span.of(book.grants[grant], today)
  Account {
    grant,
    paces: Measure.all.map(measure => Pace {
      measure,
      target: terms.targets.of(measure),
      count: 0,
      span,
    }),
    returning: book.returning_households(terms.start),
  }
}

pub fn Account.count(self, measure: Measure) -> Int { @paces[Int(measure)].count }

// Whether an act is the only one for its household under a grant, and if so what that household is.
pub type Standing = repeat | returning_household | new_household

// `counted` is 1 if the account has this act already, and otherwise 0.
pub fn Account.standing(self, act: Act, counted: Int) -> Standing {
  if (@acts_by_household.get(act.household) else 0) > counted { return :repeat }
  if @returning.has(act.household) { :returning_household } else { :new_household }
}

table adds_to(measure: Measure, kind: Kind, standing: Standing) -> Bool {
  :visits         | :visit  | _                                      => true
  :parcels        | :parcel | _                                      => true
  :households     | _       | :returning_household or :new_household => true
  :new_households | _       | :new_household                         => true
  _               | _       | _                                      => false
}

// The need that taking this act would meet.
pub fn Account.gain(self, act: Act) -> Need { @worth(act, counted: 0) }

// The need that giving this act up would leave.
pub fn Account.loss(self, act: Act) -> Need { @worth(act, counted: 1) }

fn Account.worth(self, act: Act, counted: Int) -> Need {
  standing = @standing(act, counted)
  var total = Need {}
  for pace in @paces {
    if adds_to(pace.measure, act.kind, standing) {
      total = total.plus(Need.of(Pace { ..pace, count: pace.count - counted }))
    }
  }

  total
}

pub fn Account.add(edit self, act: Act) { @change_counts(act, @standing(act, counted: 0), 1) }

pub fn Account.remove(edit self, act: Act) { @change_counts(act, @standing(act, counted: 1), -1) }

fn Account.change_counts(edit self, act: Act, standing: Standing, change: Int) {
  @acts_by_household.get_or_insert(act.household, 0) += change
  for edit pace in @paces {
    if adds_to(pace.measure, act.kind, standing) { pace.count += change }
  }
}
