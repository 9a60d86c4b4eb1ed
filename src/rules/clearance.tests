import ./samples { cleared, infested_barn, lab, shed }

test "a seal keeps a clearance in a store, but not in an infested one" {
  var bucket = cleared()
  bucket.visit(shed(), is_sealed: true, now: 3)
  expect bucket.is_cleared()
  bucket.visit(infested_barn(), is_sealed: true, now: 4)
  expect bucket.needs_reinspection()
}

test "a pest stays the cause until the next inspection, and no longer" {
  var rice = Clearance.arriving(infested_barn(), 1)
  rice.visit(shed(), is_sealed: false, now: 2)
  expect rice.cause == :pest
  rice.clear(lab().id, 3)
  rice.visit(shed(), is_sealed: false, now: 4)
  expect rice.cause == :outside_clean_room and not rice.needs_reinspection()
}

test "an inspection that's no later than the exposure doesn't clear it" {
  var rice = Clearance.arriving(lab(), 5)
  rice.clear(lab().id, each(4, 5))
  expect not rice.is_cleared()
}
