// Works out how many filters the limit on open files has room for.
import cores
import io
import unix { Process }
import ./workers { WorkerCount }

// These are what Stet's runtime opens, and test/open_files.sh fails if it comes to need more. A
// filter has two pipes, and three files that track its processes. Starting one briefly takes
// another, as listing the open files does, so that one is already counted.
const files_per_filter = 5
const files_per_thread = 2
const files_for_saving = 2

// Returns how many of `jobs` may run at once. Call it once the recording is open, and before the
// result is.
pub fn jobs_that_fit(jobs: WorkerCount) -> WorkerCount {
  // The runtime has already raised the soft limit as far as it can.
  :ok(limit, _) = Process.resource_limit(:files) else return jobs
  descriptors = io.list_names("/proc/self/fd") catch io.Error { reason: :missing, .. } {
    return jobs
  }

  // The limit is on a descriptor's number, so an inherited one that's above it takes no room.
  in_use = descriptors.count(name => name.to_int() is some(number) and number < limit)

  // The runtime has up to one thread for each core besides this one. Each opens its files in its
  // own time, so they may not be in the listing yet.
  room = limit - in_use - files_for_saving - cores.count() * files_per_thread

  // If there seems to be no room at all, one is still tried, as it is with --jobs 1.
  (room / files_per_filter).clamp(1, jobs)
}
