// What a group has contributed to stalls. The rule is the same for both subjects and all resources:
// a task contributes while its state is blamed for the resource, and the subject waits for it.

import ./states { Census, Resource, State, resource_count }
import ./stopwatch { Waits }

// Whose stall a trigger goes by, and so whose way a group is blamed for being in.
pub type Subject = machine | foreground

pub const subject_count = 2

// For each resource, how many of some tasks are in a state that's blamed for it.
pub type Suspects = [Int; resource_count]

pub inline fn suspects_among(state: State, tasks: Int) -> Suspects {
  var suspects = [0; resource_count]
  for resource in Resource.all {
    suspects[Int(resource)] = tasks * Int(state.is_blamed_for(resource))
  }

  suspects
}

pub inline fn suspects_in(census: Census) -> Suspects {
  var suspects = [0; resource_count]
  for resource in Resource.all {
    for state in State.all {
      if state.is_blamed_for(resource) { suspects[Int(resource)] += census[Int(state)] }
    }
  }

  suspects
}

// The subject's waits are subtracted when a task comes and added when it goes, so nothing has to
// visit the group in between.
pub type Account { micros: [[i128; resource_count]; subject_count] }

pub fn Account.new() -> Account { Account { micros: [[0; resource_count]; subject_count] } }

// Adds the waits for each task that goes. The numbers are negative for tasks that come.
pub inline fn Account.credit(edit self, subject: Subject, waits: Waits, going: Suspects) {
  for resource in 0..resource_count {
    @micros[Int(subject)][resource] += i128(waits[resource]) * going[resource]
  }
}

// This is for an account whose tasks have all gone, as they have in the ledger's tally.
pub fn Account.contribution(self, subject: Subject, resource: Resource) -> i128 {
  @micros[Int(subject)][Int(resource)]
}
