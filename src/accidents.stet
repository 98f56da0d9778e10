// The accidents that were claimed for, and who the insurer says was at fault.
import json { Json }
import time { Date }

// Shared fault counts as `at_fault` if the insurer takes the discount away for it.
pub type Fault = at_fault | cleared

// `driver` is the name of the member who drove, or who lent the car to a guest.
pub data Accident is Json { id: Text, date: Date, driver: Text, fault: Fault }

// The insurer's new decisions, by accident id. An accident that isn't named keeps its fault.
pub type Decisions = Map<Text, Fault>

pub spec fn has_unique_ids(listed: [Accident]) -> Bool {
  every later in 0..listed.size {
    every at in 0..later { listed[at].id != listed[later].id }
  }
}

// Accidents on the same day stay in the order that they were listed.
pub fn in_date_order(accidents: [Accident]) -> List<Accident> {
  claim is_permutation(result, accidents)
  claim every at in 1..result.size { result[at - 1].date <= result[at].date }
  claim keeps_ties(result, accidents, (one, other) => one.date < other.date)

  accidents.sorted_by(accident => accident.date)
}

pub fn redecide(accidents: [Accident], decisions: Decisions) -> List<Accident> {
  claim result.size == accidents.size
  claim every at, accident in accidents {
    result[at] == Accident { ..accident, fault: decisions.get(accident.id) else accident.fault }
  }

  accidents.map(accident => Accident {
    ..accident,
    fault: decisions.get(accident.id) else accident.fault,
  })
}

pub spec fn is_blameless(name: Str, accidents: [Accident]) -> Bool {
  every accident in accidents { accident.driver != name or accident.fault is :cleared }
}

// The number of at-fault accidents on or after `from`, and before `until`.
pub spec fn faults_between(accidents: [Accident], from: Date, until: Date) -> Int {
  accidents.count(accident => accident.fault is :at_fault and from <= accident.date < until)
}

pub fn count_faults(accidents: [Accident], from: Date, until: Date) -> Size {
  claim result == faults_between(accidents, from, until)

  accidents.count(accident => accident.fault is :at_fault and from <= accident.date < until)
}
