// What the pool's proofs know about a layout and its plan. Much of it is opaque, so that they don't
// go through a layout's cases one by one.

part of layout

// The plan is sound, and has each collection's kind and rivals as they were declared.
pub spec fn is_plan_for<L: Layout>(candidate: Plan) -> Bool {
  candidate.is_sound()
    and candidate.placements.size == L.count
    and (every collection: L { candidate.kind(number_of(collection)) == kind_of(collection) })
    and every one: L, other: L {
      candidate.are_rivals(number_of(one), number_of(other)) == are_exclusive(one, other)
    }
}

pub spec fn are_exclusive<L: Layout>(one: L, other: L) -> Bool {
  opaque

  one != other and any set in L.exclusive { set.has(one) and set.has(other) }
}

pub spec fn plan_of<L: Layout>() -> Plan {
  opaque

  plan<L>
}

pub spec fn number_of<L: Layout>(collection: L) -> Int {
  opaque

  claim 0 <= result < L.count and result == collection.number()

  collection.number()
}

pub proof fn numbers_differ<L: Layout>(one: L, other: L) {
  about number_of(one), number_of(other)
  claim (number_of(one) == number_of(other)) == (one == other)

  prove identical(L.with_number(one.number()), one)
}

pub spec fn kind_of<L: Layout>(collection: L) -> Kind {
  opaque

  claim result == collection.kind()

  collection.kind()
}

pub spec fn group_of<L: Layout>(collection: L, record: L.Record) -> Int? {
  opaque

  if collection.kind() is :lists(_) { collection.group(record) } else { none }
}

pub spec fn key_of<L: Layout>(collection: L, record: L.Record) -> L.Key? {
  opaque

  if collection.kind() is :tree | :unique_tree { collection.key(record) } else { none }
}

// From here on, a collection is its number.

pub spec fn Plan.is_sound(self) -> Bool {
  opaque

  @placements.size > 0
    and (every one in 0..@placements.size {
      @first_link(one) + @links_of(one) <= @link_count and @chain_limit(one) <= @chain_count
    })
    and every one in 0..@placements.size, other in 0..@placements.size {
      one == other or @keeps_apart(one, other)
    }
}

// Two collections have chains of their own, and links of their own unless they're rivals.
pub spec fn Plan.keeps_apart(self, one: Int, other: Int) -> Bool {
  (@chain_limit(one) <= @first_chain(other) or @chain_limit(other) <= @first_chain(one))
    and @are_rivals(one, other) == @are_rivals(other, one)
    and (@are_rivals(one, other)
      or @first_link(one) + @links_of(one) <= @first_link(other)
      or @first_link(other) + @links_of(other) <= @first_link(one))
}

spec fn Plan.has(self, collection: Int) -> Bool { 0 <= collection < @placements.size }

pub spec fn Plan.kind(self, collection: Int) -> Kind {
  if @has(collection) { @placements[collection].kind } else { :lists(0) }
}

pub spec fn Plan.is_tree(self, collection: Int) -> Bool {
  @kind(collection) is :tree | :unique_tree
}

pub spec fn Plan.links_of(self, collection: Int) -> Int {
  if @is_tree(collection) { 3 } else { 2 }
}

pub spec fn Plan.first_link(self, collection: Int) -> Int {
  if @has(collection) { @placements[collection].links.start } else { 0 }
}

pub spec fn Plan.first_chain(self, collection: Int) -> Int {
  if @has(collection) { @placements[collection].first_chain } else { 0 }
}

pub spec fn Plan.chain_limit(self, collection: Int) -> Int {
  @first_chain(collection) + if @kind(collection) is :lists(count) { count } else { 1 }
}

pub spec fn Plan.owns(self, collection: Int, chain: Int) -> Bool {
  opaque

  claim if result { @has(collection) and 0 <= chain }
  claim if result and @is_sound() { chain < @chain_count }

  @first_chain(collection) <= chain < @chain_limit(collection)
}

pub spec fn Plan.are_rivals(self, one: Int, other: Int) -> Bool {
  opaque

  claim if result { @has(one) and @has(other) and one != other }

  @has(one) and @has(other) and one != other and @placements[one].rivals.has(other)
}
