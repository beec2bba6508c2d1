import ./account { subject_count }
import ./states { resource_count }

expect State.all.size == state_count and Resource.all.size == resource_count
expect Subject.all.size == subject_count

fn two_groups() -> Ledger { Ledger.new(2, 4, [:background, :background]) }

// Tallies the contributions, samples both cores, and returns the first one's partial stall.
fn Ledger.sample_all(edit self, uptime: Micros, resource: Resource) -> Int {
  @tally_contributions(uptime)
  _ = @take_core_sample(uptime, 1)
  @take_core_sample(uptime, 0).lost_to(resource).partial
}

test "each of a group's waiting tasks contributes" {
  var ledger = two_groups()
  ledger.replace_task(0, 0, Task { group: 0, core: 0, state: :storage_wait })
  ledger.replace_task(4, 1, Task { group: 1, core: 0, state: :storage_wait })
  ledger.replace_task(4, 2, Task { group: 1, core: 0, state: :storage_wait })
  expect ledger.sample_all(10, :storage) == 10
  expect ledger.contribution(0, :machine, :storage) == 10
    and ledger.contribution(1, :machine, :storage) == 12
}

test "a running task contributes only while another waits for its core" {
  var ledger = two_groups()
  ledger.replace_task(0, 0, Task { group: 1, core: 0, state: :running })
  ledger.replace_task(0, 1, Task { group: 1, core: 1, state: :running })
  ledger.replace_task(7, 2, Task { group: 0, core: 0, state: :runnable })
  expect ledger.sample_all(10, :processor) == 3
  expect ledger.contribution(1, :machine, :processor) == 3
    and ledger.contribution(1, :machine, :storage) == 0
  expect ledger.contribution(0, :machine, :processor) == 0
}

test "a frozen task isn't stalled, and counts again in the state that it has when it thaws" {
  var ledger = two_groups()
  ledger.replace_task(0, 0, Task { group: 1, core: 0, state: :storage_wait })
  ledger.set_standing(3, 1, :frozen(20))
  expect ledger.sample_all(10, :storage) == 3
  ledger.replace_task(15, 0, Task { group: 1, core: 0, state: :memory_wait })
  ledger.set_standing(20, 1, :background)
  expect ledger.sample_all(25, :memory) == 5
  expect ledger.contribution(1, :machine, :storage) == 3
    and ledger.contribution(1, :machine, :memory) == 5
}

type Step = core | group | foreground | busy | tally

test "a tally is the same whatever was sampled or tallied before it" (steps: List<(Step, u8)>) {
  var ledger = Ledger.new(1, 2, [:foreground, :background]), uptime = 10
  ledger.replace_task(0, 0, Task { group: 1, core: 0, state: :reclaiming })
  ledger.replace_task(4, 1, Task { group: 0, core: 0, state: :reclaim_preempted })
  for (step, pause) in steps {
    match step {
      :core => { _ = ledger.take_core_sample(uptime, 0) }
      :group => { _ = ledger.take_group_sample(uptime, 1) }
      :foreground => { _ = ledger.take_foreground_sample(uptime) }
      :busy => { _ = ledger.take_busy_sample(uptime) }
      :tally => ledger.tally_contributions(uptime)
    }

    uptime += pause
  }

  ledger.tally_contributions(uptime)
  expect ledger.contribution(1, :machine, :memory) == uptime
  expect ledger.contribution(1, :foreground, :memory) == uptime - 4
  for subject in Subject.all {
    expect ledger.contribution(1, subject, :processor) == uptime - 4
  }
}

test "contributions are exact with the most cores or groups, for the longest time" {
  (cores, groups) = each((1, 1), (1 << 16, 1), (1, max_groups), (100, 100))
  uptime = each(1_000_000, times.max_micros)
  tasks = 3 << 16
  var ledger = Ledger.new(cores, tasks, List.filled(groups, Standing.background))

  // Each pair of tasks shares a core and a group, and one holds the core that the other waits for.
  var pairs_in = List.filled(groups, 0)
  for pair in 0..tasks / 2 {
    (core, group) = (u16(pair % cores), u16(pair / cores % groups))
    ledger.replace_task(7, 2 * pair, Task { group, core, state: :reclaiming })
    ledger.replace_task(7, 2 * pair + 1, Task { group, core, state: :runnable })
    pairs_in[group] += 1
  }

  ledger.tally_contributions(uptime)
  for group, pairs in pairs_in {
    expect ledger.contribution(group, :machine, :memory) == i128(uptime - 7) * pairs
    expect ledger.contribution(group, :machine, :processor) == i128(uptime - 7) * pairs
    expect ledger.contribution(group, :machine, :storage) == 0
  }
}

test "time in the foreground's way is exact with the most cores or groups, for the longest time" {
  (cores, groups) = each((1, 2), (1 << 16, 2), (1, max_groups), (100, 100))
  uptime = each(1_000_000, times.max_micros)
  rivals = 3 << 16
  var ledger = Ledger.new(cores, rivals + cores, List.filled(groups, Standing.background))

  // Group 0 waits for every core and for memory, but only counts once it's foreground.
  var rivals_in = List.filled(groups, 0)
  for core in 0..cores {
    ledger.replace_task(3, rivals + core, Task {
      group: 0,
      core: u16(core),
      state: :reclaim_preempted,
    })
  }

  for rival in 0..rivals {
    (core, group) = (u16(rival % cores), u16(1 + rival / cores % (groups - 1)))
    ledger.replace_task(3, rival, Task { group, core, state: :reclaiming })
    rivals_in[group] += 1
  }

  ledger.set_standing(7, 0, :foreground)
  ledger.tally_contributions(uptime)
  for group, count in rivals_in {
    expect ledger.contribution(group, :foreground, :memory) == i128(uptime - 7) * count
    expect ledger.contribution(group, :foreground, :processor) == i128(uptime - 7) * count
    expect ledger.contribution(group, :foreground, :storage) == 0
  }
}
