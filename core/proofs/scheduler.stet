// A step of scheduler.stet's proofs.

part of scheduler

// If no task starts before this tick, only those that start at it have released a job.
proof fn has_only_first_jobs(scheduler: Scheduler) {
  require scheduler.releases.earliest().time > scheduler.now
  require every progress in scheduler.progress {
    progress.offset >= scheduler.now and progress.leaves_at is none
  }

  claim every progress in scheduler.progress {
    progress.released == Int(progress.offset == scheduler.now)
  }
}
