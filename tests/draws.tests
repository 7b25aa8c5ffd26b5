// Random records for each layout that's tried against the model.

import intrusive { Id, Layout }
import random { Rng }
import ./jobs { Job, Jobs, owner_count }
import ./model { Sample }
import ./parcels { Parcel, Parcels, shelf_count, van_count }

// There are few keys, so that calls often meet.
const key_count = 12

pub trait Drawn: Sample + Layout of Equal {
  // A record that's only there to take up a slot.
  filler() -> Self.Record

  // Makes a random record, which may hold the id, and may keep some fields of the other record.
  draw(edit rng: Rng, parent: Id<Self>, like: Self.Record?) -> Self.Record
}

pub Jobs is Drawn {
  fn filler() -> Job { Job { number: 0 } }

  fn draw(edit rng: Rng, parent: Id<Jobs>, like: Job?) -> Job {
    Job {
      number: any_key(edit rng, like?.number),
      owner: any_group(edit rng, owner_count),
      deadline: any_key(edit rng, like?.deadline),
      parent,
    }
  }
}

pub Parcels is Drawn {
  fn filler() -> Parcel { Parcel { barcode: 0 } }

  fn draw(edit rng: Rng, _parent: Id<Parcels>, like: Parcel?) -> Parcel {
    Parcel {
      barcode: any_key(edit rng, like?.barcode),
      locker: any_key(edit rng, like?.locker),
      grams: any_key(edit rng, like?.grams),
      shelf: u8(any_group(edit rng, shelf_count)),
      van: u8(any_group(edit rng, van_count)),
    }
  }
}

// It's sometimes one that has no list.
fn any_group(edit rng: Rng, count: Int) -> Int {
  if rng.below(12) == 0 { count } else { rng.below(count) }
}

// If there's an earlier key, it's kept half of the time.
fn any_key(edit rng: Rng, earlier: Int?) -> Int {
  if earlier is some(key) and rng.below(2) == 0 { key } else { rng.below(key_count) }
}
