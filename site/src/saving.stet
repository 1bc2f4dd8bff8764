// Keeping the records in the browser, under three keys.
import storage
import ./by_rope { ByRope }
import ./records { Showing }
import ./saved { OldRecords, Saved }

live records_slot = storage.slot("records", OldRecords {})
live points_slot = storage.slot("points", ByRope {})
live salt_to_pepper_slot = storage.slot("salt_to_pepper", false)

live saved = Saved {
  records: @records_slot.value,
  points: @points_slot.value,
  salt_to_pepper: @salt_to_pepper_slot.value,
}

pub live records = @saved.read()

// A key is only written if it has something to gain. The showing is added to its newest value,
// which may be from another tab that this one hasn't yet heard from.
pub fn add(showing: Showing) {
  wanted = @saved.plus(showing)
  if wanted.records != @saved.records {
    @records_slot.change(it => it = Saved { records: it }.plus(showing).records)
  }

  if wanted.points != @saved.points {
    @points_slot.change(it => it = Saved { points: it }.plus(showing).points)
  }

  if wanted.salt_to_pepper and not @records.feats.has(:salt_to_pepper) {
    @salt_to_pepper_slot.set(true)
  }
}
