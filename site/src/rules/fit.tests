import ./examples { black_plates, good_sample, ready_to_print, two_sided_leaflet }
import ./operation { Operation }
import ./ticket { Pass, Ticket }

// Each job has one pass and a pile of white paper, and the first has left black in one unit.
fn shop_with(inks: [(Ink, Ink?)]) -> Shop {
  passes = inks.map(((ink, second_ink)) => Pass { side: :front, ink, second_ink })
  var shop = Shop(
    [two_sided_leaflet()] + passes.map(pass => Ticket { ..two_sided_leaflet(), passes: [pass] })
  )
  for job in 0..=inks.size { shop.apply(job, :issue(0, 100), Clock.now()) }
  for operation in [Operation.begin(0), black_plates, :wash_up(false, false)] {
    shop.apply(0, operation, Clock.now())
  }

  shop
}

fn ranking(shop: Shop) -> List<(Size, Int)> {
  other_jobs(shop, 0, Clock.now()).map(fit => (fit.job, fit.washes))
}

test "fewer washes come first, and then more of the inks that are loaded" {
  shop = shop_with([(:green, :yellow), (:green, none), (:cyan, :black)])
  expect ranking(shop) == [(3, 0), (2, 0), (1, 1)]
}

test "a job that's closed or on the press isn't suggested" {
  var shop = shop_with([(:black, none), (:black, none), (:green, none)])
  shop.apply(1, :cancel, Clock.now())
  shop.apply(2, :begin(0), Clock.now())
  expect ranking(shop) == [(3, 0)]
}

test "a stopped job is ready for the pass that its rest awaits" {
  var shop = Shop([two_sided_leaflet(), two_sided_leaflet()])
  stopping: List<Operation> = [
    :pull(400, good_sample()), :stop(0, 1, 400, 0, "Rush job"), :wash_up(false, false),
  ]
  for operation in ready_to_print() + stopping { shop.apply(1, operation, Clock.now()) }
  expect other_jobs(shop, 0, Clock.now())
    == [Fit { job: 1, pass: 0, already_loaded: [:black], washes: 0, readiness: :ready }]
}

test "a job whose paper has all gone back to stock ranks as having none" {
  var shop = shop_with([(:black, none), (:green, none)])
  shop.apply(1, :return_to_stock(0, 100), Clock.now())
  expect other_jobs(shop, 0, Clock.now()).map(fit => (fit.job, fit.readiness))
    == [(2, :ready), (1, :no_paper)]
}
