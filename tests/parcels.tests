// A layout that's as unlike Jobs as it can be. It has eleven collections, unique trees at the start
// and in the middle, two of kind `lists(n)`, a tuple for a key, and exclusive sets that overlap.

import intrusive { Kind, Layout, Pool }
import ./model { Sample }

pub data Parcel { barcode: Int, locker: Int = 0, grams: Int = 0, shelf: u8 = 0, van: u8 = 0 }

pub type Parcels =
  | by_barcode
  | shelved
  | loaded
  | in_locker
  | damaged
  | insured
  | by_weight
  | unweighed
  | by_label
  | overweight
  | audited

pub const shelf_count = 3
pub const van_count = 2

pub Parcels is Layout {
  Record = Parcel
  Key = (Int, Int)

  exclusive = [
    [:shelved, :loaded, :in_locker],
    [:damaged, :loaded],
    [:overweight, :unweighed, :by_weight],
    [:insured, :damaged],
  ]

  fn kind(self) -> Kind {
    match self {
      :damaged | :insured | :unweighed | :audited => :list
      :shelved => :lists(shelf_count)
      :loaded => :lists(van_count)
      :by_weight | :overweight => :tree
      :by_barcode | :in_locker | :by_label => :unique_tree
    }
  }

  fn key(self, parcel: Parcel) -> (Int, Int) {
    match self {
      :by_barcode => (parcel.barcode, 0)
      :in_locker => (0, parcel.locker)
      :by_label => (parcel.van, parcel.grams / 2)
      else => (-parcel.grams, 0)
    }
  }

  fn group(self, parcel: Parcel) -> Int {
    if self == :shelved { parcel.shelf } else { parcel.van }
  }
}

pub Parcels is Sample { cases = Parcels.all.list() }

test "an update is refused if any of its new keys is a duplicate" {
  var pool = Pool<Parcels>.new(9)
  trees: List<Parcels> = [:by_barcode, :in_locker, :by_label]
  _ = pool.add(Parcel { barcode: 1, locker: 1, grams: 10 }, trees)
  id = pool.add(Parcel { barcode: 2, locker: 2, grams: 20 }, trees)
  before = pool
  (tree, parcel) = each(
    (Parcels.by_barcode, Parcel { barcode: 1, locker: 3, grams: 30 }),
    (Parcels.in_locker, Parcel { barcode: 3, locker: 1, grams: 30 }),
    (Parcels.by_label, Parcel { barcode: 3, locker: 3, grams: 10 }),
  )
  expect pool.set(id, parcel) fails :duplicate_key(Int(tree))
  expect pool == before
}

test "removing a record takes it out of each collection, and the slot's next record isn't in it" {
  var pool = Pool<Parcels>.new(1)
  collection = each(Parcels.all)
  group: Int? = if collection.kind() is :lists(_) { 0 } else { none }
  id = pool.add(Parcel { barcode: 1 }, [collection])
  expect pool.first(collection, group) == id
  _ = pool.remove(id)
  successor = pool.add(Parcel { barcode: 2 })
  expect pool.first(collection, group) is none and not pool.is_in(successor, collection)
}

test "two collections exclude each other just if some set has both" {
  rivals: List<(Parcels, Parcels)> = [
    (:shelved, :loaded),
    (:shelved, :in_locker),
    (:loaded, :in_locker),
    (:loaded, :damaged),
    (:damaged, :insured),
    (:by_weight, :unweighed),
    (:by_weight, :overweight),
    (:unweighed, :overweight),
  ]
  for held in Parcels.all {
    for to in Parcels.all.filter(other => other != held) {
      var pool = Pool<Parcels>.new(1)
      id = pool.add(Parcel { barcode: 1 }, [held])
      if rivals.has((held, to)) or rivals.has((to, held)) {
        expect pool.join(id, to) fails :excluded_by(Int(held))
      } else {
        pool.join(id, to)
        expect pool.is_in(id, held) and pool.is_in(id, to)
      }
    }
  }
}

test "every exclusive set saves links" {
  // Apart, they'd take 27. There are also a generation, eleven states and the Parcel.
  expect Pool<Parcels>.new(1).slot_size() == 8 + 3 + 16 + 26
}
