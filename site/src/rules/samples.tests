import ./shop { Shop }

test "the sample shift's plates name the units that the docket would have" {
  journal = sample_shift(Clock.now())
  var shop = Shop(journal.tickets)
  for entry in journal.entries {
    operation = entry.standing() else continue
    expect operation != :old_hang_plates
    if operation is :hang_plates_in(places) {
      expect shop.jobs[entry.job].pass_on_press() is some(pass)
        and places == shop.units.places_for(pass.ink, pass.second_ink)
    }

    shop.apply(entry.job, operation, entry.at)
  }
}
