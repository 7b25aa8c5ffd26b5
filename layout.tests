type Jobs = ready | owned | sleeping | by_number

Jobs is Layout {
  Record = Int
  exclusive = [[:ready, :sleeping]]

  fn kind(self) -> Kind {
    match self {
      :ready => :list
      :owned => :lists(4)
      :sleeping => :tree
      :by_number => :unique_tree
    }
  }
}

fn starts(of: Plan) -> List<Int> { of.placements.map(placement => placement.links.start) }

test "a list shares the links of a rival tree that's declared after it" {
  expect starts(plan<Jobs>) == [0, 6, 0, 3]
  expect plan<Jobs>.link_count == 8
  expect plan<Jobs>.placements.map(placement => placement.rivals) == [[2], [], [0], []]
}

test "nothing is shared unless it's declared exclusive" {
  expect make_plan([:list, :tree, :list], []).link_count == 7
}

test "two rivals of a third don't share links with each other" {
  expect starts(make_plan([:list, :list, :list], [[0, 1], [0, 2]])) == [0, 0, 2]
}

test "a set may be empty, or name a collection twice" {
  repeated = make_plan([:list, :list], [[], [0, 0], [1]])
  expect starts(repeated) == [0, 2]
  expect repeated.placements.all(placement => placement.rivals.is_empty())
}

type SetNumber = Int where 0 <= it < 4
type Members = List<(Kind, SetNumber)> where 1 <= it.size <= 12

test "sets that don't intersect each take the links of their largest member" (members: Members) {
  var sets = List.filled(4, List<Int>()), largest = [0; 4]
  for number, (kind, set) in members {
    sets[set].push(number)
    largest[set] = max(largest[set], if kind is :list | :lists(_) { 2 } else { 3 })
  }

  expect make_plan(members.map(member => member.0), sets).link_count == largest.sum()
}
