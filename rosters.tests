const roster_count = 3

type Roster = Int where 0 <= it < roster_count
type Step = add(u8, Roster) | remove(which: u8) | replace(which: u8, u8, Roster) | invert_all

fn Rosters.members(self, roster: Size) -> List<Size> {
  var found = List<Size>(), upcoming = @first(roster)
  while upcoming is some(index) {
    found.push(index)
    upcoming = @next(index)
  }

  found
}

test "each roster has just the items that were last put on it" (steps: List<Step>) {
  var rosters = Rosters<u8>.new(roster_count), model = Map<Size, (u8, Roster)>()
  for step in steps {
    indexes = model.keys()
    match step {
      :add(item, roster) => {
        index = rosters.add(item, roster)
        expect not model.has(index)
        model[index] = (item, roster)
      }
      :remove(which) => if not indexes.is_empty() {
        index = indexes[Int(which) % indexes.size]
        rosters.remove(index)
        _ = model.swap_remove(index)
      }
      :replace(which, item, roster) => if not indexes.is_empty() {
        index = indexes[Int(which) % indexes.size]
        rosters.replace(index, item, roster)
        model[index] = (item, roster)
      }
      :invert_all => {
        rosters.edit_all((edit item) => item = ~item)
        for _, edit held in model { held.0 = ~held.0 }
      }
    }

    expect rosters.is_empty() == model.is_empty()
    for index in 0..=steps.size { expect rosters.roster_of(index) == model.get(index)?.1 }
    for index, (item, _) in model { expect rosters.item(index) == item }
    for roster in 0..roster_count {
      members = model.keys().filter(index => model[index].1 == roster)
      expect rosters.members(roster).sorted() == members.sorted()
    }
  }
}

fn with_items(items: [u8]) -> Rosters<u8> {
  var rosters = Rosters<u8>.new(roster_count)
  for item in items { _ = rosters.add(item, 0) }
  rosters
}

test "the index that was freed last is used first, unless it was at the end" {
  var rosters = with_items([0; 6])
  for index in [1, 0, 4, 2, 5] { rosters.remove(index) }
  expect List.filled_by(5, _ => rosters.add(0, 0)) == [2, 0, 1, 4, 5]
}

test "`==` looks at each item and its roster, and not at the links or what a free index held" {
  var one = with_items([1, 2, 3]), other = with_items([9, 2, 3])
  expect one != other and one != with_items([1, 2])
  one.remove(0)
  expect one != other
  other.remove(0)
  other.replace(1, 2, roster: 1)
  expect one != other
  other.replace(1, 2, roster: 0)
  expect one == other
}
