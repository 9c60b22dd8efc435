// A test matrix: its axes, and the jobs that crossing them gives.

pub data Axis { name: Text, values: List<Text> }

pub spec fn has_distinct_values(axis: Axis) -> Bool {
  every later in 0..axis.values.size {
    every earlier in 0..later { axis.values[earlier] != axis.values[later] }
  }
}

// A name and a value can each mean just one thing.
pub spec fn is_unambiguous(axes: [Axis]) -> Bool {
  every later, axis in axes {
    has_distinct_values(axis) and every earlier in 0..later { axes[earlier].name != axis.name }
  }
}

// For each axis in turn, the position of one of its values.
pub type Job = List<Int>

pub type Matrix { pub readonly axes: List<Axis>, pub readonly jobs: List<Job> }
  // The jobs are the full product, and each is there once.
  claim every job: Job { @jobs.has(job) == is_job(@axes, job) }
  claim has_no_repeats(@jobs)
  claim @jobs.size == job_count(@axes)

pub spec fn is_job(axes: [Axis], job: [Int]) -> Bool {
  job.size == axes.size and every at in 0..axes.size { 0 <= job[at] < axes[at].values.size }
}

// The size of the full product.
pub spec fn job_count(axes: [Axis]) -> Int {
  last = axes.last() else return 1
  job_count(axes[..axes.size - 1]) * last.values.size
}

// The first value of each axis makes one.
pub proof fn there_is_a_job(axes: [Axis]) {
  require every axis in axes { not axis.values.is_empty() }
  claim any job: Job { is_job(axes, job) }

  prove is_job(axes, axes.map(_ => 0))
}

pub spec fn has_no_repeats(jobs: [Job]) -> Bool {
  every later in 0..jobs.size {
    every earlier in 0..later { jobs[earlier] != jobs[later] }
  }
}

// The last axis changes fastest in the list of jobs.
pub fn Matrix.new(take axes: List<Axis>) -> Matrix {
  claim result.axes == old axes

  var jobs: List<Job> = [[]]
  for at, axis in axes {
    // The jobs are the full product of the axes so far, and each is there once.
    invariant has_no_repeats(jobs) and every job: Job { jobs.has(job) == is_job(axes[..at], job) }

    jobs = crossed(jobs, axis.values.size)
  }

  Matrix { axes, jobs }
}

// Whether `job` is one of the shorter jobs, followed by a value of one more axis.
spec fn extends(job: [Int], shorter: [Job], value_count: Int) -> Bool {
  job.size > 0 and shorter.has(job[..job.size - 1]) and 0 <= job[job.size - 1] < value_count
}

// Extends each job with each value of one more axis.
fn crossed(jobs: [Job], value_count: Size) -> List<Job> {
  claim every job: Job { result.has(job) == extends(job, jobs, value_count) }
  claim if has_no_repeats(jobs) { has_no_repeats(result) }
  claim result.size == jobs.size * value_count

  var longer = List<Job>()
  for at, job in jobs {
    for value in 0..value_count {
      invariant every made: Job {
        longer.has(made) == (extends(made, jobs[..at], value_count) or extends(made, [job], value))
      }

      invariant if has_no_repeats(jobs) { has_no_repeats(longer) }

      longer.push(job + [value])
    }
  }

  longer
}
