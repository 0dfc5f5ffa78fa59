// The four numbers that funders ask about.
import json { Json }
import ./terms { Measure }

pub data Figures is Json {
  households: Int = 0,
  new_households: Int = 0,
  visits: Int = 0,
  parcels: Int = 0,
}

pub fn Figures.of(self, measure: Measure) -> Int {
  match measure {
    :households => @households
    :new_households => @new_households
    :visits => @visits
    :parcels => @parcels
  }
}

pub fn Figures.returning_households(self) -> Int { @households - @new_households }
