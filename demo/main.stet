// Runs a lesson on a simulated two-core laptop while background work piles up, once with no
// triggers and once with them. The kernel's side of the package is in Laptop.tick.

import stall { Config, CoreId, Event, GroupId, Meter, Resource, Role, State, TaskId, Trigger }

const cores = 2
const seconds = 14

// From its starting second, each of a program's tasks computes, reads and rests, over and over.
table Program | role: Role | tasks: Int | starts: Int | compute_ms: Int | read_ms: Int
    | rest_ms: Int {
  lesson  | :foreground | 1 | 0 | 8   | 4  | 8
  backup  | :background | 1 | 0 | 1   | 2  | 200
  updater | :background | 6 | 2 | 1   | 20 | 1
  encoder | :background | 8 | 8 | 500 | 1  | 1
}

const triggers: List<Trigger> = [
  Trigger { resource: :storage, extent: :total, threshold: 250ms, window: 500ms, freeze_for: 4s },
  Trigger {
    resource: :processor,
    extent: :partial,
    threshold: 400ms,
    window: 500ms,
    freeze_for: 4s,
  },
]

type Phase = resting | computing | reading

// A core takes turns among its tasks each millisecond, and the disk finishes one read at a time.
// Both serve the task that has been queued for longest.
data Task { program: Program, core: Int, phase: Phase = :resting, left_ms: Int, queued_at: Int = 0 }

fn Task.progress(edit self, ms: Int) {
  @left_ms -= 1
  if @left_ms > 0 and @phase is :reading { return }
  @queued_at = ms
  if @left_ms > 0 { return }
  (@phase, @left_ms) = match @phase {
    :resting => (Phase.computing, @program.compute_ms)
    :computing => (Phase.reading, @program.read_ms)
    :reading => (Phase.resting, @program.rest_ms)
  }
}

type Laptop { meter: Meter, tasks: List<Task>, stopped: Set<Program> = Set(), ms: Int = 0 }

fn Laptop.new(triggers_to_use: [Trigger]) -> Laptop {
  var tasks = List<Task>()
  for program in Program.all {
    for n in 0..program.tasks {
      tasks.push(Task { program, core: n % cores, left_ms: program.starts * 1000 + 1 })
    }
  }

  groups = Program.all.map(program => program.role)
  config = Config { cores, tasks: tasks.size, groups, triggers: copy triggers_to_use }
  Laptop { meter: Meter(config), tasks }
}

fn Laptop.is_first_in_line(self, id: Int) -> Bool {
  task = @tasks[id]
  for other_id, other in @tasks {
    is_rival = other.phase == task.phase and (task.phase is :reading or other.core == task.core)
    is_ahead = (other.queued_at, other_id) < (task.queued_at, id)
    if is_rival and is_ahead and not @stopped.has(other.program) { return false }
  }

  not @stopped.has(task.program)
}

data Report { frames: Int = 0, notes: List<Text> = [] }

// Runs the laptop for a millisecond.
fn Laptop.tick(edit self, edit report: Report) {
  is_served = List.filled_by(@tasks.size, id => @is_first_in_line(id))
  for id, edit task in @tasks {
    state: State = match task.phase {
      :resting => :sleeping
      :computing => if is_served[id] { :running } else { :runnable }
      :reading => :storage_wait
    }

    @meter.record(@ms * 1ms, TaskId(id), GroupId(Int(task.program)), CoreId(task.core), state)
    if task.program is :lesson and task.phase is :resting and task.left_ms == 1 {
      report.frames += 1
    }

    if is_served[id] or task.phase is :resting { task.progress(@ms) }
  }

  @ms += 1
  if @ms % 50 != 0 { return }
  while @meter.poll(@ms * 1ms) is some(event) { report.notes.push(@obey(event)) }
}

// Does what the meter asks, and describes it.
fn Laptop.obey(edit self, event: Event) -> Text {
  match event {
    :fired(firing) => {
      resource = triggers[firing.trigger].resource
      group = firing.frozen else return "{resource}: nothing to freeze"
      program = Program.all[Int(group)]
      @stopped.add(program)
      "{resource}: froze {program}"
    }
    :thawed(group) => {
      program = Program.all[Int(group)]
      _ = @stopped.swap_remove(program)
      "thawed {program}"
    }
  }
}

fn Laptop.run_a_second(edit self) -> Report {
  var report = Report {}
  for _ in 0..1000 { @tick(edit report) }
  report
}

fn Laptop.columns(self, report: Report) -> Text {
  var line = "{report.frames}".pad_start(9)
  for resource in [Resource.processor, Resource.storage] {
    line.add("{@meter.pressure(resource, :ten_seconds).partial}%".pad_start(11))
  }

  line
}

fn main() {
  var plain = Laptop([]), guarded = Laptop(triggers)
  Console.print("The lesson's frames in each second, and the 10 s averages of partial stall.\n")
  Console.print("         ------- no triggers --------   ------ with triggers -------")
  Console.print("second   frames  processor    storage   frames  processor    storage")
  for second in 1..=seconds {
    (without, with_triggers) = (plain.run_a_second(), guarded.run_a_second())
    row = "{second}".pad_start(6) + plain.columns(without) + guarded.columns(with_triggers)
    Console.print("{row}   {with_triggers.notes.join(", ")}".trim_end())
  }
}
