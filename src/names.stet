// What each job is called over time. The schedulers know a job only by its id, so a rename can't
// change what they decide, and needn't wait for them.
import ./job { JobId }
import ./minutes { Minute }

// A job's name from one minute on, until a later one replaces it.
data Naming { from: Minute, name: Text }

pub type Names {
  by_job: List<List<Naming>> = [],
  in_use: Map<Text, JobId> = Map(),
  pub readonly last_change: Minute = minutes.earliest,
}
  // No two jobs ever show the same name in one minute.
  claim every a: JobId, b: JobId, minute: Minute {
    if @at(a, minute) is some(name) and @at(b, minute) == name { a == b }
  }

  // From the last change on, a name finds just the job that shows it.
  claim every job: JobId, name: Text, minute: Minute {
    if minute >= @last_change { (@find(name) == job) == (@at(job, minute) == name) }
  }

  claim every namings in @by_job { is_in_order(namings, @last_change) }

spec fn is_in_order(namings: [Naming], last: Minute) -> Bool {
  every j in 0..namings.size {
    namings[j].from <= last and every i in 0..j { namings[i].from <= namings[j].from }
  }
}

// Says that the job shows `name` from `from` on, and that no earlier name or other job's differs.
pub spec fn Names.only_gives(self, earlier: Names, job: JobId, name: Str, from: Minute) -> Bool {
  every id: JobId, minute: Minute {
    if id == job and minute >= from {
      @at(id, minute) == name
    } else {
      @at(id, minute) == earlier.at(id, minute)
    }
  }
}

pub fn Names.new() -> Names { Names {} }

// The job that has this name after all of the changes so far.
pub fn Names.find(self, name: Str) -> JobId? { @in_use.get(name) }

// The name that the job shows at `minute`, or none if it hasn't started by then.
pub fn Names.at(self, job: JobId, minute: Minute) -> Str? { name_at(try @by_job.get(job), minute) }

fn name_at(namings: [Naming], minute: Minute) -> Str? {
  started = namings.partition_point(naming => naming.from <= minute)
  (try namings.get(started - 1)).name
}

// Gives a free name to a new job, and returns that job's id.
pub fn Names.add(edit self, name: Str, from: Minute) -> JobId {
  require @find(name) is none, from >= @last_change
  claim @only_gives(old self, result, name, from)

  // The job is a new one, even if another once had this name.
  claim every minute: Minute { (old self).at(result, minute) is none }

  job = @by_job.size
  @by_job.push([Naming { from, name }])
  @in_use[name] = job
  @last_change = from
  job
}

// Gives a job a free name, and frees the one that it had.
pub fn Names.rename(edit self, old_name: Str, new_name: Str, from: Minute) {
  require @find(new_name) is none, from >= @last_change
  claim (old self).find(old_name) is some(job) and @only_gives(old self, job, new_name, from)
  claim @find(old_name) is none

  job = @in_use.swap_remove(old_name) else panic("a job has the old name")
  @by_job[job].push(Naming { from, name: new_name })
  @in_use[new_name] = job
  @last_change = from
}
