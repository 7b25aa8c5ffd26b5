const roster_count = 3

type Roster = Int where 0 <= it < roster_count
type Step = push(Roster) | pop | move(index: u8, to: Roster)

test "each roster has just the indexes that were last put on it" (steps: List<Step>) {
  var rosters = Rosters.new(), homes = List<Roster>()
  rosters.grow_to(roster_count)
  for step in steps {
    match step {
      :push(roster) => {
        rosters.push(roster)
        homes.push(roster)
      }
      :pop => if homes.pop() is not none { rosters.pop() }
      :move(index, to) => if not homes.is_empty() {
        rosters.move(Int(index) % homes.size, to)
        homes[Int(index) % homes.size] = to
      }
    }

    indexes: List<Size> = List.filled_by(homes.size, index => index)
    for roster in 0..roster_count {
      expect rosters.members(roster).list().sorted() == indexes.filter(i => homes[i] == roster)
    }
  }
}
