// How well the other jobs suit the inks that are on the press.
import ./ink { Ink, Units }
import ./job { Job }
import ./shop { Shop }

pub type Readiness = ready | waiting | no_paper

pub data Fit {
  key job: Size,
  pass: Size,
  already_loaded: List<Ink>,
  washes: Int,
  readiness: Readiness,
}

// Jobs that could start now come first, and then those that need the least work on the units.
pub fn other_jobs(shop: Shop, current: Size, now: Moment) -> List<Fit> {
  var fits = List<Fit>()
  for id, job in shop.jobs {
    if id == current or not job.is_open() or job.run is not none { continue }
    if fit_of(id, job, shop.units, now) is some(fit) { fits.push(fit) }
  }

  fits.sort_by(fit => (fit.readiness != :ready, fit.washes, -fit.already_loaded.size))
  fits
}

// This is none if the job has nothing left to print.
fn fit_of(id: Size, job: Job, units: Units, now: Moment) -> Fit? {
  (pass, readiness) = try next_pass(job, now)
  plan = job.ticket.passes[pass]
  Fit {
    job: id,
    pass,
    already_loaded: plan.inks().filter(ink => units.has(ink)),
    washes: units.washes_to(units.inked_for(plan.ink, plan.second_ink)),
    readiness,
  }
}

fn next_pass(job: Job, now: Moment) -> (Size, Readiness)? {
  if not job.piles.any(pile => pile.has_sheets()) { return (0, :no_paper) }
  awaited = job.passes_awaited()
  if awaited.first_where(it => job.has_pile_ready_for(it, now)) is some(pass) {
    return (pass, :ready)
  }

  (try awaited.first(), :waiting)
}
