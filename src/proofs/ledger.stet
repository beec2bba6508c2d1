// Why counts are enough to tell what a core's tasks are doing.

part of ledger

// A core's stall grows just as fast as time does while its tasks are stalled, and otherwise stands.
pub proof fn stall_follows_tasks(ledger: Ledger, from: Int, to: Int) {
  claim every core in 0..ledger.core_count() {
    every resource: Resource {
      every extent: Extent {
        ledger.stall_by(to, core, resource, extent) - ledger.stall_by(from, core, resource, extent)
          == if ledger.is_stalled(core, resource, extent) { to - from } else { 0 }
      }
    }
  } by {
    counters_show_stall(ledger, core, resource, extent)
  }
}

proof fn counters_show_stall(ledger: Ledger, core: Int, resource: Resource, extent: Extent) {
  require 0 <= core < ledger.counters.cores.size
  claim ledger.counters.cores[core].is_stalled(resource, extent)
    == ledger.is_stalled(core, resource, extent)
  prove every state: State {
    (ledger.counters.cores[core].tasks_in[Int(state)] > 0) == any task in ledger.tasks {
      is_counted(task, ledger.standings, core) and task.state == state
    }
  }
}

// A freeze or a thaw changes a core's counts by just the tasks that the group has there.
proof fn standing_moves_tasks(
  tasks: [Task],
  standings: [Standing],
  group: Int,
  standing: Standing,
) {
  require 0 <= group < standings.size

  spec sign = Int(standings[group] is :frozen(_)) - Int(standing is :frozen(_))
  claim every core: Int {
    every state: State {
      count_unfrozen(tasks, standings.with_item_at(group, standing), core, state)
        == count_unfrozen(tasks, standings, core, state)
          + sign * count_in(tasks, core, group, state)
    }
  }
}
