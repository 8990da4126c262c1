// The stored data, and the rules that it follows. Rows are kept in memory, and each change is
// synced to a log on disk before its response is sent.
import server/api_keys
import server/private_rows { Private }
import server/saved_state { Tx }
import server/store
import ./access
import ./job_rules
import ./jobs { Job, JobIndexes, Post, Round }
import ./occupancy { Occupancy }
import ./quota { OccupancyIndexes }
import ./soundness { is_sound }

const max_jobs = 1000  // for each operator

// An operator's id and a job's id.
pub type JobKey = (Text, Text)

// Every key starts with the operator's id, and rows can only be read through access.stet.
pub type State {
  pub jobs: store.Table<JobKey, Private<Job>, store.InMemory, JobIndexes> = store.Table(),
  pub occupancies: store.Table<JobKey, Private<Occupancy>, store.InMemory, OccupancyIndexes> =
    store.Table(),

  // By job, and then by the number of the round's last step.
  pub rounds: store.Table<(Text, Text, Int), Private<Round>> = store.Table(),

  // By operator and ring, its last post.
  pub current: store.Table<(Text, Text), Private<Post>> = store.Table(),
}

pub State is store.Tables

pub const database = saved_state.Database<State>.new()

// Deletes a removed operator's rows and keys. The library calls it as that operator.
pub fn State.remove_member(edit self, edit tx: Tx, member_id: Str) {
  claim if is_sound(old self) { is_sound(self) }

  // A new table won't compile until it's listed here.
  State { jobs: _, occupancies: _, rounds: _, current: _ } = self
  _ = @jobs.remove_range(:under(tx.user_id))
  _ = @occupancies.remove_range(:under(tx.user_id))
  _ = @rounds.remove_range(:under(tx.user_id))
  _ = @current.remove_range(:under(tx.user_id))
  proof soundness.no_changed_job(old self, self)
  api_keys.revoke_team_keys(edit tx, member_id)
}

pub State is saved_state.Stored {
  keeps_members = true

  // This runs after every change. If a rule is broken, nothing is saved.
  fn rules(before: State, after: State, edit tx: Tx) {
    // A new table won't compile until it's listed here.
    State { jobs, occupancies, rounds, current } = after

    // Only the tests that break a rule on purpose skip this.
    if not tx.skips_proof {
      proved require if is_sound(before) { is_sound(after) }
    }

    only_own_rows = jobs.all_changes(before.jobs, (key, _, row) => is_own(tx, key.0, row))
      and occupancies.all_changes(before.occupancies, (key, _, row) => is_own(tx, key.0, row))
      and rounds.all_changes(before.rounds, (key, _, row) => is_own(tx, key.0, row))
      and current.all_changes(before.current, (key, _, row) => is_own(tx, key.0, row))
    kept_only_own_rows = tx.keeps_rule("an operator changes only their own rows", only_own_rows)
    proved require kept_only_own_rows
    if not only_own_rows { return }  // The other rules couldn't look inside those rows.
    viewer = access.writer_for(tx)

    // A job's occupancy and steps go only when the job does.
    is_unchanged = occupancies.all_changes(
      before.occupancies,
      (key, was, _) => was is none or not jobs.has(key),
    )
      and rounds.all_changes(
        before.rounds,
        ((operator, id, _), was, _) => was is none or not jobs.has((operator, id)),
      )
    kept_unchanged = tx.keeps_rule("a job's occupancy and saved steps never change", is_unchanged)
    proved require kept_unchanged

    kept_rings = tx.keeps_rule(
      "a job stays with its ring and its occupancy",
      job_rules.jobs_keep_their_rings(before, after, viewer),
    )
    proved require kept_rings

    kept_order = tx.keeps_rule(
      "steps are only added at a plan's end",
      job_rules.steps_go_at_the_end(before, after, viewer),
    )
    proved require kept_order

    kept_counts = tx.keeps_rule(
      "a job's counts follow its steps",
      job_rules.counts_follow_steps(before, after, viewer),
    )
    proved require kept_counts

    kept_status = tx.keeps_rule(
      "a job's status only moves forward",
      job_rules.status_moves_forward(before, after, viewer),
    )
    proved require kept_status

    kept_posts = tx.keeps_rule(
      "only a post sets a ring's current job",
      job_rules.only_posts_set_the_current_job(before, after, viewer),
    )
    proved require kept_posts

    kept_current = tx.keeps_rule(
      "a new job is current, and a deleted one isn't",
      job_rules.current_follows_jobs(before, after, viewer),
    )
    proved require kept_current

    nothing_left = jobs.all_changes(before.jobs, (key, _, row) => {
      row is not none or (not occupancies.has(key) and rounds.count_under(key) == 0)
    })

    kept_nothing_left = tx.keeps_rule("a deleted job leaves nothing behind", nothing_left)
    proved require kept_nothing_left

    // An operator who is already over their quota can still do all but add a job.
    adds_no_job = jobs.all_changes(before.jobs, (_, was, _) => was is not none)
    tx.guard_rule(
      "a new job fits its operator's quota",
      adds_no_job or quota.held_by(after, tx.user_id) <= quota.in_force().lightpaths,
    )

    is_within_limit = jobs.count_under(tx.user_id) <= max_jobs
    tx.guard_rule(
      "an operator's jobs are limited",
      is_within_limit,
      message: "You have too many jobs. Delete some first.",
    )
  }
}

// A row's key decides where it's found and its owner decides who can read it, so both have to
// match.
fn is_own<T>(tx: Tx, operator: Str, row: Private<T>?) -> Bool {
  operator == tx.user_id and (row is none or row?.owner == tx.user_id)
}
