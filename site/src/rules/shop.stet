// The shop has several jobs and one press.
import ./edition { Edition, current_edition }
import ./ink { Units }
import ./job { Job }
import ./operation { Operation }
import ./refusal { Refusal }
import ./ticket { Ticket }

pub type Shop { pub readonly jobs: List<Job>, pub readonly units: Units = Units {} }
  claim every one, job in @jobs {
    every other in 0..one { job.run is none or @jobs[other].run is none }
  }

pub fn Shop.new(tickets: [Ticket]) -> Shop { Shop { jobs: tickets.map(ticket => Job(ticket)) } }

pub fn Shop.job_on_press(self) -> Size? { @jobs.find_where(job => job.run is not none) }

// The open jobs that have a pile drying.
pub fn Shop.jobs_drying(self, now: Moment) -> List<Size> {
  claim every id: Size {
    is_drying = @jobs.get(id) is some(job) and job.status == :open and job.is_drying(now)
    result.count(it => it == id) == if is_drying { 1 } else { 0 }
  }

  var found = List<Size>()
  for id, job in @jobs {
    if job.is_open() and job.is_drying(now) { found.push(id) }
  }

  found
}

pub fn Shop.apply(
  edit self,
  job: Size,
  operation: Operation,
  now: Moment,
  edition: Edition = current_edition,
) {
  claim if fails { identical(self, old self) }

  // The job's own rules decide, except that a pass has to wait for the press.
  spec waits = operation is :begin(_) and any other in old @jobs { other.run is not none }
  claim succeeds
    == (job < old @jobs.size
      and not waits
      and (old @jobs[job]).after(operation, now, edition) succeeds)

  // It changes that job as those rules say, and no other.
  claim if succeeds {
    @jobs.size == old @jobs.size and every index, before in old @jobs {
      @jobs[index] == if index == job { before.after(operation, now, edition) } else { before }
    }
  }

  // The press has the inks of the last plates that were hung, apart from any that were washed out.
  claim if succeeds {
    @units == match (operation, (old @jobs[job]).pass_on_press()) {
      (:hang_plates_in(places), _) => Units {
        first: if places.first is some(ink) { ink } else { old @units.first },
        second: if places.second is some(ink) { ink } else { old @units.second },
      }
      (:old_hang_plates, some(pass)) => (old @units).inked_for(pass.ink, pass.second_ink)
      (:wash_up(first, second), _) => Units {
        first: if first { none } else { old @units.first },
        second: if second { none } else { old @units.second },
      }
      else => old @units
    }
  }

  if job >= @jobs.size { fail Refusal.no_such_job }
  if operation is :begin(_) and @job_on_press() is not none { fail Refusal.press_busy }
  @jobs[job].apply(operation, now, edition)

  if operation is :wash_up(first, second) { @units = @units.washed(first, second) }
  if operation is :hang_plates_in(places) { @units = @units.inked(places) }
  if operation is :old_hang_plates and @jobs[job].pass_on_press() is some(pass) {
    @units = @units.inked_for(pass.ink, pass.second_ink)
  }
}

// This is `apply` in a form that a claim can call. It's none if the operation is refused.
pub fn Shop.after(self, job: Size, operation: Operation, now: Moment, edition: Edition) -> Shop? {
  var shop = copy self
  shop.apply(job, operation, now, edition) catch _ { return none }
  shop
}

// The next time that a pile's timer ends or a pull falls due.
pub fn Shop.next_timer(self, now: Moment) -> Moment? {
  var ends = List<Moment>()
  for job in @jobs {
    if not job.is_open() { continue }
    ends.append(job.piles.filter(pile => pile.has_sheets()).filter_map(pile => pile.dry_at))
    if job.pull_due_at() is some(due) { ends.push(due) }
  }

  ends.filter(end => end > now).min()
}
