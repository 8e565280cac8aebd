// The jobs, which are saved in the browser, and the one that this tab has open.
import json { Json }
import storage
import ./rules/job { Job }

data Saved { jobs: List<Job> = [], next_id: Int = 1 }
Saved is Json

// Counts the saves that other tabs have made.
pub var outside_changes = 0

live store = storage.slot("jobs", Saved {}, area: :unsent, on.outside_change: @outside_changes += 1)
live open_id = storage.slot<Int?>("open-job", none, area: :session)

pub live are_unreadable = @store.is_unreadable
pub live all = @store.value.jobs
pub live current = @all.first_where(job => job.id == @open_id.value)

pub fn open(id: Int?) { @open_id.set(id) }

pub fn start() {
  started = Clock.now()
  open(@store.change(saved => {
    saved.jobs.insert(0, Job(saved.next_id, started))
    saved.next_id += 1
    saved.jobs[0].id
  }))
}

pub fn start_practice() {
  seed = Random.below(1_000_000)
  start()
  change(job => job.set_up_practice(seed))
}

pub fn delete(id: Int) {
  @store.change(saved => saved.jobs.retain(job => job.id != id))
}

// Changes the open job as it was last saved, which may be newer than this tab has heard. If the
// change fails, nothing is saved. Returns none if the job has gone.
pub fn change<R: Owned, E>(make_change: pure fn(edit Job) -> R fails E) -> ignorable R? fails E {
  id = try @open_id.value
  @store.change(saved => {
    position = try saved.jobs.find_where(job => job.id == id)
    some(make_change(edit saved.jobs[position]))
  })
}
