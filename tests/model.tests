// A slow, plain scheduler that's written from the rules in README.md, and calls none of the
// package's code. It takes one tick at a time, and adds up the demand afresh for each decision.

import slowdown { Action, Cycles, Job, Processor, Speed, Task, Tick }

// Every period in these tests divides this, so the model's fractions are exact.
pub const hyperperiod = 720

pub data Slot { action: Action, speed: Speed, cycles: Int }

// Returns the speeds that an admitted set may use, or none if the set has to be refused.
pub fn admitted_speeds(processor: Processor, tasks: [Task]) -> List<Speed>? {
  useful = cheap_for_jobs(processor, useful_speeds(processor), tasks)
  steady = try useful.first_where(speed => fits(tasks, speed))

  allowed = useful.filter(speed => speed.rate <= steady.rate)
  can_go_slower = List.filled_by(tasks.size, i => i).any(running => {
    reserved =
      List.filled_by(tasks.size, i => Cycles(if i == running { tasks[i].cycles } else { 0 }))
    speed_for(processor, allowed, tasks, reserved) is some(speed) and speed.rate < steady.rate
  })

  if has_room(processor, allowed, tasks) and can_go_slower {
    allowed
  } else {
    List.filled(1, steady)
  }
}

pub fn fits(tasks: [Task], speed: Speed) -> Bool { busy_ticks(tasks, speed) <= hyperperiod }

// Whether the declared jobs and both allowances fit at the last of these speeds.
pub fn has_room(processor: Processor, speeds: [Speed], tasks: [Task]) -> Bool {
  speed_for(processor, speeds, tasks, tasks.map(task => task.cycles)) is not none
}

fn useful_speeds(processor: Processor) -> List<Speed> {
  var useful = List<Speed>()
  for speed in processor.speeds.sorted_by(each_speed => (each_speed.rate, each_speed.power)) {
    // Over as many ticks as the other's rate, the other needs only as many as this one's.
    is_beaten = processor.speeds.any(other => {
      asleep = other.rate - speed.rate
      cost = other.power * speed.rate + processor.sleep_power * asleep
      asleep > 0 and cost <= speed.power * other.rate or asleep == 0 and other.power < speed.power
    })

    if not is_beaten { useful.push_unique(speed) }
  }

  useful
}

fn busy_ticks(tasks: [Task], speed: Speed) -> Int {
  tasks.sum(task => task.cycles.ceil_div(speed.rate) * (hyperperiod / task.period))
}

// Skips a speed if the declared jobs cost no less there than at a faster one that isn't skipped.
fn cheap_for_jobs(processor: Processor, speeds: [Speed], tasks: [Task]) -> List<Speed> {
  if speeds.is_empty() or tasks.is_empty() { return speeds }
  faster = cheap_for_jobs(processor, speeds[1..], tasks)
  is_skipped = faster.any(other => {
    (speeds[0].power - processor.sleep_power) * busy_ticks(tasks, speeds[0])
      >= (other.power - processor.sleep_power) * busy_ticks(tasks, other)
  })

  if is_skipped { faster } else { speeds[..1] + faster }
}

// Returns the slowest speed that covers these cycles in each period, with all that can be lost.
fn speed_for(processor: Processor, speeds: [Speed], tasks: [Task], reserved: [Cycles]) -> Speed? {
  top = speeds[speeds.size - 1].rate
  stall = processor.stall_ticks * top
  var demand = 0, most_jobs = 0
  for i, task in tasks {
    demand += (reserved[i] + 2 * stall + top - 1) * (hyperperiod / task.period)
    most_jobs = max(most_jobs, hyperperiod / task.period)
  }

  demand += (tasks.size - 1) * stall * most_jobs
  speeds.first_where(speed => demand <= speed.rate * hyperperiod)
}

fn chosen_speed(processor: Processor, speeds: [Speed], tasks: [Task], reserved: [Cycles]) -> Speed {
  if speeds.size == 1 { return speeds[0] }
  speed_for(processor, speeds, tasks, reserved) else panic("the set was admitted")
}

fn is_worth_slowing(processor: Processor, cycles: Int, fast: Speed, slow: Speed) -> Bool {
  // Every rate in these tests divides this, so costs per cycle are exact.
  parts = 27_720
  before = (fast.power - processor.sleep_power) * (parts / fast.rate)
  after = (slow.power - processor.sleep_power) * (parts / slow.rate)
  cycles * (before - after)
    > 2 * processor.stall_ticks * (processor.stall_power - processor.sleep_power) * parts
}

// Returns every job whose deadline is no later than this tick, if nothing is requested.
pub fn jobs_due_by(tasks: [Task], tick: Int) -> List<Job> {
  var jobs = List<Job>()
  for index, task in tasks {
    var job = Job { task: index, number: 0, deadline: task.offset + task.period }
    while job.deadline <= tick {
      jobs.push(job)
      job.number += 1
      job.deadline += task.period
    }
  }

  jobs
}

pub data Outcome {
  slots: List<Slot> = [],  // One for each tick.
  released: List<Job> = [],
  ends: Map<Job, Int> = Map(),  // When each job that finished did so.
  speed_changes: Int = 0,
  switch_ticks: List<Tick?>,
}

// A plan, and the tick at which it's requested. The first plan's tick is ignored.
pub data Mode { tick: Int = 0, processor: Processor, speeds: List<Speed>, tasks: List<Task> }

// When a task releases its next job, and that job's number.
type Beat { release: Int, number: Int = 0, told_to_leave: Int? = none }

fn Beat.is_at(self, now: Int) -> Bool { @release == now and now <= (@told_to_leave else now) }

fn Beat.is_staying(self) -> Bool { @told_to_leave is none }

type UnfinishedJob { job: Job, required: Cycles, left: Int }

// A scheduler and its processor. Its methods follow README.md and NOTES.md, a rule at a time.
type Machine {
  modes: [Mode],
  processor: Processor,
  plan: Size = 0,          // The number of the plan in force.
  requested: Size = 0,     // That of the latest request.
  beats: List<Beat>,       // For each task of the plan in force.
  reserved: List<Cycles>,  // For each of them too, without the allowances.
  waiting: List<UnfinishedJob> = [],
  speed: Speed,
  changed_at: Int? = none,  // When the speed last changed.
  has_news: Bool = true,    // News is a release or a job's end that's yet to be judged.
  outcome: Outcome,
}

// Returns what the processor does in each tick.
pub fn schedule(modes: [Mode], duration: Int, cycles_of: fn(Job) -> Cycles) -> Outcome {
  var machine = Machine.new(modes)
  for now in 0..duration {
    if modes.get(machine.requested + 1)?.tick == now { machine.take_request() }

    // Empty jobs, switches and instant changes of speed don't use up the tick.
    while machine.now() == now {
      if machine.may_switch() { machine.switch_plans() }
      machine.release_jobs(cycles_of)
      machine.act()
    }
  }

  machine.outcome
}

// It starts at the speed that the jobs of tick 0 call for.
fn Machine.new(modes: [Mode]) -> Machine {
  Mode { processor, speeds, tasks, .. } = modes[0]
  reserved = tasks.map(task => Cycles(if task.offset == 0 { task.cycles } else { 0 }))
  Machine {
    modes,
    processor,
    beats: tasks.map(task => Beat { release: task.offset }),
    speed: chosen_speed(processor, speeds, tasks, reserved),
    reserved,
    outcome: Outcome { switch_ticks: List<Tick?>.filled(modes.size - 1, none) },
  }
}

fn Machine.now(self) -> Int { @outcome.slots.size }

fn Machine.tasks(self) -> [Task] { @modes[@plan].tasks }

// These are the rules for jobs.

// A job is due at its task's next release, and reserves all that its task declared.
fn Machine.release_jobs(edit self, cycles_of: fn(Job) -> Cycles) {
  for i, task in copy @tasks() {
    if not @beats[i].is_at(@now()) { continue }
    number = @beats[i].number
    job = Job { task: i, number, deadline: @now() + task.period, id: task.id, plan: @plan }
    @outcome.released.push(job)
    @waiting.push(UnfinishedJob { job, required: cycles_of(job), left: cycles_of(job) })
    @reserved[i] = task.cycles
    @beats[i] = Beat { ..@beats[i], release: job.deadline, number: number + 1 }
    @has_news = true
  }
}

// Nothing interrupts a stall, and the speed isn't changed just to sleep.
fn Machine.act(edit self) {
  if @is_stalled() { return @spend_tick(:stall) }

  wanted = @wanted_speed()
  @has_news = false
  if @waiting.is_empty() {
    @spend_tick(:sleep)
  } else if wanted != @speed {
    @change_speed(wanted)
  } else {
    @run_earliest_job()
  }
}

fn Machine.spend_tick(edit self, action: Action, cycles: Int = 0) {
  @outcome.slots.push(Slot { action, speed: @speed, cycles })
}

// Of two jobs with the same deadline, the one whose task is listed first runs.
fn Machine.run_earliest_job(edit self) {
  @waiting.sort_by(unfinished => (unfinished.job.deadline, unfinished.job.task))
  cycles = min(@waiting[0].left, @speed.rate)
  if cycles > 0 { @spend_tick(:run(@waiting[0].job), cycles) }
  @waiting[0].left -= cycles
  if @waiting[0].left == 0 { @end_job(@waiting.remove(0)) }
}

// A task keeps just what its job used, unless its next job is already waiting.
fn Machine.end_job(edit self, ended: UnfinishedJob) {
  task = ended.job.task
  @outcome.ends[ended.job] = @now()
  @has_news = true
  if not @waiting.any(unfinished => unfinished.job.task == task) {
    @reserved[task] = min(ended.required, @tasks()[task].cycles)
  }
}

// These are the rules for speeds and holds.

// It always speeds up when the demand calls for that, even during a hold.
fn Machine.wanted_speed(self) -> Speed {
  needed = chosen_speed(@processor, @modes[@plan].speeds, @tasks(), @reserved)
  if needed.rate > @speed.rate or @may_slow_to(needed) { needed } else { @speed }
}

// A slowdown is only judged after a release or the end of a job.
fn Machine.may_slow_to(self, slower: Speed) -> Bool {
  @has_news
    and not @is_in_hold()
    and not @is_release_near()
    and is_worth_slowing(@processor, @declared_by_waiting(), @speed, slower)
}

// Each task counts once, however much has been executed.
fn Machine.declared_by_waiting(self) -> Int {
  Set.of(@waiting.map(unfinished => unfinished.job.task)).keys().sum(i => @tasks()[i].cycles)
}

// No slowdown starts a hold that a release would fall in.
fn Machine.is_release_near(self) -> Bool {
  hold_end = @now() + @processor.stall_ticks + @processor.hold_ticks
  @processor.hold_ticks > 0 and @beats.any(beat => beat.is_staying() and beat.release < hold_end)
}

fn Machine.change_speed(edit self, speed: Speed) {
  @speed = speed
  @changed_at = @now()
  @outcome.speed_changes += 1
}

fn Machine.is_stalled(self) -> Bool {
  @changed_at is some(tick) and @now() - tick < @processor.stall_ticks
}

fn Machine.is_in_hold(self) -> Bool {
  @changed_at is some(tick) and @now() - tick < @processor.stall_ticks + @processor.hold_ticks
}

// These are the rules for switching plans.

// A task leaves unless the requested plan has its id, and one that was told to leave stays gone.
fn Machine.take_request(edit self) {
  @requested += 1
  for i, task in copy @tasks() {
    continues = task.id is not none and @modes[@requested].tasks.any(other => other.id == task.id)
    if not continues and @beats[i].is_staying() { @beats[i].told_to_leave = @now() }
  }
}

fn Machine.may_switch(self) -> Bool {
  mode = @modes[@requested]
  @requested != @plan
    and @is_clear()
    and (@switch_stall() == 0 or has_room(@processor, mode.speeds, mode.tasks) or @has_gap())
}

// The first plan's jobs of tick 0 come before any request, so they have to finish first.
fn Machine.is_clear(self) -> Bool {
  releasing = @beats.filter(beat => beat.is_at(@now()))
  not @is_stalled()
    and @waiting.is_empty()
    and releasing.all(beat => beat.is_staying())
    and (releasing.is_empty() or @now() > 0 or @plan > 0)
}

fn Machine.has_gap(self) -> Bool {
  not @beats.any(beat => beat.is_staying() and beat.release < @now() + @switch_stall())
}

fn Machine.requested_steady_speed(self) -> Speed {
  @modes[@requested].speeds.last() else panic("a plan has a speed")
}

// How many ticks the switch would stall for.
fn Machine.switch_stall(self) -> Int {
  if @requested_steady_speed() == @speed { 0 } else { @processor.stall_ticks }
}

// It goes to the new steady speed even at a loss, and tasks reserve just their allowances.
fn Machine.switch_plans(edit self) {
  @beats = @modes[@requested].tasks.map(task => @beat_after_switch(task))
  @reserved = @beats.map(_ => Cycles(0))
  @plan = @requested
  @outcome.switch_ticks[@plan - 1] = @now()
  if @requested_steady_speed() != @speed { @change_speed(@requested_steady_speed()) }
}

// A task that continues keeps its beat, and one that joins counts its offset from the stall's end.
fn Machine.beat_after_switch(self, task: Task) -> Beat {
  for i, beat in @beats {
    if beat.is_staying() and @tasks()[i].id == task.id { return beat }
  }

  Beat { release: @now() + @switch_stall() + task.offset }
}
