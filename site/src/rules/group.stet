import ./geometry { Nine, one_to_nine }

// Two or three of the numbers from 1 to 9.
pub data Group { first: Nine, second: Nine, third: Nine? = none }

// Only groups that are in order are used, so that each has one spelling and no repeats.
pub fn Group.is_in_order(self) -> Bool { @first < @second and (@is_pair() or @second < @last()) }

pub fn Group.is_pair(self) -> Bool { @third is none }

pub fn Group.last(self) -> Nine { @third else @second }

pub fn Group.has(self, number: Nine) -> Bool {
  number == @first or number == @second or number == @last()
}

pub fn Group.members(self) -> List<Nine> { one_to_nine.filter(number => @has(number)) }

// Every pair and triple that can be made from these numbers.
pub fn groups_among(numbers: [Nine]) -> List<Group> {
  claim every group: Group { result.has(group) == is_among(group, numbers) }

  var groups = List<Group>()
  for at, first in numbers {
    invariant every group: Group {
      groups.has(group) == (numbers[..at].has(group.first) and is_among(group, numbers))
    }

    groups.append(groups_from(first, numbers))
  }

  groups
}

fn groups_from(first: Nine, numbers: [Nine]) -> List<Group> {
  proved require numbers.has(first)
  claim every group: Group {
    result.has(group) == (group.first == first and is_among(group, numbers))
  }

  var groups = List<Group>()
  for at, second in numbers {
    invariant every group: Group {
      groups.has(group)
        == (group.first == first and numbers[..at].has(group.second) and is_among(group, numbers))
    }

    if second <= first { continue }
    groups.push(Group { first, second })
    groups.append(numbers
      .filter(third => third > second)
      .map(third => Group { first, second, third }))
  }

  groups
}

pub spec fn is_among(group: Group, numbers: [Nine]) -> Bool {
  group.is_in_order()
    and numbers.has(group.first)
    and numbers.has(group.second)
    and numbers.has(group.last())
}

expect groups_among(one_to_nine).size == 36 + 84
expect groups_among([2, 5, 7]).map(group => group.members()) == [[2, 5], [2, 5, 7], [2, 7], [5, 7]]
