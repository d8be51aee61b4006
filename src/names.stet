// What each job is called. The schedulers know a job only by its id.
import ./job { JobId }

pub type Names { by_job: List<Text> = [], in_use: Map<Text, JobId> = Map() }

pub fn Names.new() -> Names { Names {} }

pub fn Names.find(self, name: Str) -> JobId? { @in_use.get(name) }

pub fn Names.of(self, job: JobId) -> Str? { try @by_job.get(job) }

// Gives a free name to a new job, and returns that job's id.
pub fn Names.add(edit self, name: Str) -> JobId {
  require @find(name) is none

  job = @by_job.size
  @by_job.push(name)
  @in_use[name] = job
  job
}
