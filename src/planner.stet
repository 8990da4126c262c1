// Runs the jobs that are in the store. Each job has a task, which hands the shared workers one turn
// of its search at a time, and saves any steps from it as a round. So operators share the workers
// turn by turn, and after a restart a job goes on from its last saved step. A room job saves
// nothing until it's done.
import cores
import error
import queue
import runtime
import sha256
import tasks
import server/http
import server/rules
import server/saved_state
import server/work_queue
import ./answer { Answer }
import ./jobs
import ./occupancy { Occupancy }
import ./plan { Complete, Plan }
import ./retune { Retune }
import ./ring { Ring }
import ./room { RoomSearch }
import ./search { RepackSearch }
import ./state { JobKey, State, database }

// The library's right to act for any member. Only background work has it.
type Authority = saved_state.Operator

const workers = 4

// An operator's other jobs stay queued. One operator can still keep every worker busy.
const jobs_per_operator = workers

// Each running job has at most one turn waiting, so the workers' queue is never full.
const max_running = 4096

const retry_delay = 5s
const max_crashes = 3

// A job's search as far as it has got. A worker is given one, and takes it a turn further.
pub type Task = repack(Frozen<RepackSearch>) | room(Frozen<RoomSearch>)

pub type Progress =
  | further(Frozen<RepackSearch>)
  | complete(Frozen<Complete>)
  | undecided(Frozen<RoomSearch>)
  | answered(Frozen<Answer>)
  | stopped(tasks.StopReport)  // The search panicked or ran out of memory.

locked port Turns = work_queue.Queue<Task, Progress>

// What a worker does with a task. That's `take_turn`, unless a test slows it or makes it crash.
pub type Work = concurrent fn(Task) -> Progress fails error.Error

pub fn add_to(edit router: http.Router<Text>, work: Work) {
  from work

  database.background(edit router, authority => {
    with Turns = work_queue.new(max_running, reserve: 0) {
      _ = tasks.all(
        () => run_jobs(authority),
        () => tasks.each_index(
          workers,
          _ => work_queue.worker(Turns, task => try_turn(work, task)),
        ),
      )
    }
  })
}

// The queue would outlast a stop by itself, but wouldn't say what caused it.
fn try_turn(work: Work, task: Task) -> Progress {
  tasks.isolated(() => work(task)) catch tasks.StopReport(stop) { :stopped(stop) }
}

pub fn take_turn(task: Task) -> Progress {
  cores.compute(() => progress_from(task)) else fail interrupted()
}

fn progress_from(task: Task) -> Progress {
  match task {
    :repack(so_far) => repack_further(so_far)
    :room(so_far) => match so_far.advance() {
      :undecided(further) => :undecided(Frozen.of(further))
      :answered(answer) => :answered(Frozen.of(answer))
    }
  }
}

fn repack_further(so_far: RepackSearch) -> Progress {
  if so_far.advance() is some(further) { return :further(Frozen.of(further)) }
  complete = so_far.plan.as_complete() else panic("the search stopped before the ring was packed")
  :complete(Frozen.of(complete))
}

fn interrupted() -> error.Error { error.unavailable("the search was interrupted") }

// Starts a task for each job that is due, until the server shuts down.
fn run_jobs(authority: Authority) {
  queue.Queue<JobKey>.new(1).feed_workers(
    max_tasks: max_running,
    start => {
      var started = Set<JobKey>()
      while not tasks.is_canceled() {
        // A job is only left out of this once it's over, so none is started twice.
        due = jobs.due(database.state(), jobs_per_operator)
        for key in due {
          if not started.has(key) and not start(key) { return }
        }

        started = Set.of(due)
        wait_until(state => jobs.due(state, jobs_per_operator) != due)
      }
    },
    key => run_job(authority, key),
  ) catch queue.Unfinished(_) {}  // Those jobs go on at the next start.
}

// Returns once the saved state passes the test, or this task is canceled.
fn wait_until(test: pure fn(State) -> Bool) {
  while not tasks.is_canceled() and not test(database.state()) {
    watch = database.watch(state => test(state)) catch _ {
      _ = tasks.sleep(1s)
      continue
    }

    _ = watch.key.wait_until(() => watch.is_due())
  }
}

// Returns when the job is over, or the server shuts down. Deleting a job withdraws its turn from
// the workers' queue, or an operator could fill that by posting and deleting.
fn run_job(authority: Authority, key: JobKey) {
  runtime.set_tenant(tenant_number(key.0))
  tasks.cancel_when(
    () => keep_trying(authority, key),
    () => wait_until(state => not jobs.is_unfinished(state, key)),
  )
}

// A job waits out a failure of the store or a shortage of memory, but only a few crashes.
fn keep_trying(authority: Authority, key: JobKey) {
  var crashes = 0
  while jobs.is_unfinished(database.state(), key) {
    tasks.isolated(() => {
      if crashes < max_crashes {
        search_to_end(authority, key)
      } else {
        save(authority, key, (state, tx) => jobs.give_up(edit state, tx, key.1))
      }
    }) catch e {
      if tasks.is_canceled() or not jobs.is_unfinished(database.state(), key) { return }
      match e {
        tasks.StopReport(stop) | WorkerStopped { stop } => if is_crash(stop) {
          crashes += 1
          Log.line("job {key.1} crashed")
        } else {
          Log.line("job {key.1} will be tried again: {stop}")
        }
        error.Error(failure) => Log.line("job {key.1} will be tried again: {failure}")
      }

      if tasks.sleep(retry_delay) is not :woke { return }
    }
  }
}

// Whether the job itself was at fault.
fn is_crash(stop: tasks.StopReport) -> Bool {
  match stop.reason {
    :panic | :cpu => true
    :memory => not stop.out_of_shared_memory
    :canceled | :shutdown => false
  }
}

// The workers' queue knows an operator by a number, which mustn't be 0.
fn tenant_number(operator: Str) -> Int { 1 + Int(sha256.sha256(operator).load_le64(0) >> 2) }

type WorkerStopped { stop: tasks.StopReport }

fn search_to_end(authority: Authority, key: JobKey) {
  (posted, saved) = save(authority, key, (state, tx) => jobs.begin(edit state, tx, key.1))
  var task = cores.compute(() => resume(posted, saved)) else fail interrupted()
  var steps_saved = saved.size
  loop {
    match work_queue.call(Turns, task) {
      :further(further) => {
        if further.plan.steps.size > steps_saved {
          save(authority, key, (state, tx) => jobs.add_steps(edit state, tx, key.1, further.plan))
          steps_saved = further.plan.steps.size
        }

        task = :repack(further)
      }
      :complete(complete) =>
        return save(authority, key, (state, tx) => jobs.finish(edit state, tx, key.1, complete))
      :undecided(further) => task = :room(further)
      :answered(answer) =>
        return save(authority, key, (state, tx) => jobs.save_answer(edit state, tx, key.1, answer))
      :stopped(stop) => fail WorkerStopped { stop }
    }
  }
}

fn resume(posted: Occupancy, saved: [Retune]) -> Task {
  plan = Plan(Ring(posted)).followed_by(saved) catch _ { panic("a saved job fails its checks") }
  if posted.wanted is none {
    :repack(Frozen.of(RepackSearch(plan)))
  } else {
    :room(Frozen.of(RoomSearch(posted, plan.start)))
  }
}

fn save<T: Copy + Owned>(
  authority: Authority,
  key: JobKey,
  change: saved_state.Edit<State, T>,
) -> T {
  database.change(rules.no_caller(), (state, tx) => {
    tx.act_for(authority, key.0)
    change(edit state, edit tx)
  })
}
