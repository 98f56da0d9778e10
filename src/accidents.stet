// The accidents that were claimed for, and who the insurer says was at fault.
import json { Json }
import time { Date }

// Shared fault counts as `at_fault` if the insurer takes the discount away for it.
pub type Fault = at_fault | cleared

// `driver` is the name of the member who answers for the accident.
pub data Accident is Json { id: Text, date: Date, driver: Text, fault: Fault }

// The number of at-fault accidents on or after `from`, and before `until`.
pub spec fn faults_between(accidents: [Accident], from: Date, until: Date) -> Int {
  accidents.count(accident => accident.fault is :at_fault and from <= accident.date < until)
}

pub fn count_faults(accidents: [Accident], from: Date, until: Date) -> Size {
  claim result == faults_between(accidents, from, until)

  accidents.count(accident => accident.fault is :at_fault and from <= accident.date < until)
}
