// Why counts are enough to tell what a party's tasks are doing.

part of ledger

// A party's stall grows just as fast as time does while its tasks are stalled, and otherwise
// stands.
pub proof fn stall_follows_tasks(ledger: Ledger, from: Int, to: Int) {
  claim every party: Party {
    every resource: Resource {
      every extent: Extent {
        ledger.stall_by(to, party, resource, extent)
            - ledger.stall_by(from, party, resource, extent)
          == if ledger.is_stalled(party, resource, extent) { to - from } else { 0 }
      }
    }
  } by {
    counters_show_stall(ledger, party, resource, extent)
  }
}

proof fn counters_show_stall(ledger: Ledger, party: Party, resource: Resource, extent: Extent) {
  claim ledger.is_stalled(party, resource, extent)
    == (ledger.counters.stopwatch(party) is some(counted) and counted.is_stalled(resource, extent))
  prove every state: State {
    (ledger.counters.count(party, state) > 0) == any task in ledger.tasks {
      is_timed(task, ledger.standings, party) and task.state == state
    }
  }
}

// A change of standing changes a party's counts by just the tasks that are in the group's censuses.
proof fn standing_moves_tasks(ledger: Ledger, group: Int, standing: Standing) {
  require 0 <= group < ledger.standings.size

  spec was = ledger.standings[group]
  spec cores = ledger.counters.cores.size
  claim every party: Party {
    every state: State {
      count_timed(ledger.tasks, ledger.standings.with_item_at(group, standing), party, state)
        == count_timed(ledger.tasks, ledger.standings, party, state)
          - ledger.counters.timed_of_group(party, group, was, state, cores)
          + ledger.counters.timed_of_group(party, group, standing, state, cores)
    }
  } by {
    censuses_add_up(ledger, party, group, was, state, cores)
    censuses_add_up(ledger, party, group, standing, state, cores)
  }
}

spec fn count_of_group(
  tasks: [Task],
  party: Party,
  group: Int,
  standing: Standing,
  state: State,
  cores: Int,
) -> Int {
  tasks.count(task => {
    task.group == group
      and task.state == state
      and task.core < cores
      and party.times(task.core, group, standing)
  })
}

proof fn censuses_add_up(
  ledger: Ledger,
  party: Party,
  group: Int,
  standing: Standing,
  state: State,
  cores: Int,
) {
  require 0 <= group < ledger.standings.size, 0 <= cores <= ledger.counters.cores.size
  claim ledger.counters.timed_of_group(party, group, standing, state, cores)
    == count_of_group(ledger.tasks, party, group, standing, state, cores)
  decreases cores

  if cores > 0 {
    censuses_add_up(ledger, party, group, standing, state, cores - 1)
    one_more_core(ledger.tasks, party, group, standing, state, cores - 1)
  }
}

proof fn one_more_core(
  tasks: [Task],
  party: Party,
  group: Int,
  standing: Standing,
  state: State,
  core: Int,
) {
  claim count_of_group(tasks, party, group, standing, state, core + 1)
    == count_of_group(tasks, party, group, standing, state, core)
      + if party.times(core, group, standing) { count_in(tasks, core, group, state) } else { 0 }
}
