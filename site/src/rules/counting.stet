// Why counting the pieces is enough to tell that the mosaic is full. Only proofs use this file.
import ./trinkets { Place }

spec fn has_no_shared_slot(places: [Place]) -> Bool {
  every id, place in places {
    if place is :mosaic(_) {
      every other in 0..id { places[other] != place }
    }
  }
}

spec fn pieces_before(places: [Place], end: Int) -> Int {
  places.count(place => place is :mosaic(slot) and slot < end)
}

pub proof fn a_full_count_fills_every_slot(places: [Place], slot_count: Size) {
  require has_no_shared_slot(places)
  require every place in places {
    if place is :mosaic(slot) { slot < slot_count }
  }

  spec is_full = every slot in 0..slot_count { places.has(:mosaic(slot)) }
  claim is_full == (places.count(place => place is :mosaic(_)) == slot_count)

  only_a_gap_leaves_the_count_short(places, slot_count)
}

proof fn only_a_gap_leaves_the_count_short(places: [Place], end: Size) {
  require has_no_shared_slot(places)

  claim pieces_before(places, end) <= end
  claim (pieces_before(places, end) == end) == every slot in 0..end { places.has(:mosaic(slot)) }

  if end > 0 {
    only_a_gap_leaves_the_count_short(places, end - 1)
    a_filled_slot_counts_once(places, end - 1)
  }
}

proof fn a_filled_slot_counts_once(places: [Place], slot: Size) {
  require has_no_shared_slot(places)

  claim pieces_before(places, slot + 1)
    == pieces_before(places, slot) + Int(places.has(:mosaic(slot)))

  if places.size > 0 { a_filled_slot_counts_once(places[..places.size - 1], slot) }
}
