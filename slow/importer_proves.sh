#!/bin/sh
# If a program has a claim on a function that uses a pool, Stet proves this package's claims again
# for that program's layout. This checks that they still go through for an awkward one. Run it from
# the package's folder. It can take up to thirteen minutes.
. test/support/importer.sh

cat > src/main.stet <<'END'
import acme/intrusive { Id, Kind, Layout, Pool, Range }

type Percent = u8 where it <= 100
type Stage = packed | sent(u16) | lost(u32, Bool)

data Parcel {
  due: Moment,
  van: u8 = 0,
  done: Percent = 0,
  stage: Stage = :packed,
  kilos: F64 = 0.0,
  stops: [u16?; 5] = [none; 5],
  inside: Id<Parcels>? = none,
}

type Parcels = by_label | shelved | loaded | in_locker | damaged | insured | by_due | late

Parcels is Layout {
  Record = Parcel
  Key = (Moment, u8)
  exclusive = [[:shelved, :loaded, :in_locker], [:damaged, :loaded], [:by_due, :late]]

  fn kind(self) -> Kind {
    match self {
      :damaged | :insured | :late => :list
      :shelved => :lists(101)
      :loaded => :lists(8)
      :by_due => :tree
      :by_label | :in_locker => :unique_tree
    }
  }

  fn key(self, parcel: Parcel) -> (Moment, u8) {
    (parcel.due, if self == :by_label { parcel.van } else { 0 })
  }

  fn group(self, parcel: Parcel) -> Int {
    if self == :shelved { parcel.done } else { parcel.van }
  }
}

fn deliver(edit pool: Pool<Parcels>, parcel: Parcel) -> Int {
  claim if succeeds { result > 0 }

  id = pool.add(parcel, [:shelved, :by_label])
  pool.join(id, :by_due)
  pool.move(id, :shelved, :loaded)
  pool.update(id, (edit values) => values.van = 1)
  pool.leave(id, :by_due)
  pool.walk(:loaded, 1, (edit parcels, other) => _ = parcels.remove(other))
  due = Range<Parcels> { tree: :by_due, upper: :included((parcel.due, 0)) }
  pool.update_range(due, (edit values) => values.due += 1h)
  pool.move_range(due, :late)
  pool.remove_range(due)
  pool.clear()
  1 + pool.count_in(due) + pool.count(:late) + Int(pool.first(:late) == pool.next(id, :late))
}

fn main() {
  var pool = Pool<Parcels>.new(9)
  Console.print("{deliver(edit pool, Parcel { due: Moment.epoch() })}")
}
END

stet prove --thorough
