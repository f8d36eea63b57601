// A division of the items into groups, in an order that depends only on who is with whom.
import ./links { Link }
import ./meaning { connects }

pub data Groups {
  // Each group's items, in ascending order. The groups are in the order of their first items.
  members: List<List<Size>>,
  // For each item, the position of its group in members.
  group_of: List<Size>,
}

// Whether each of the items is in exactly one group, no group is empty, both fields agree, and
// everything is in the order that's given above.
pub spec fn Groups.divides(self, item_count: Int) -> Bool {
  @group_of.size == item_count
    and (every item, group in @group_of { group < @members.size and @members[group].has(item) })
    and (every group, items in @members {
      items.size > 0
        and (every item in items { item < item_count and @group_of[item] == group })
        and every at in 1..items.size { items[at - 1] < items[at] }
    })
    and every group in 1..@members.size { @members[group - 1][0] < @members[group][0] }
}

// Whether two items share a group exactly when the links connect them.
pub spec fn Groups.are_parts_of<W: Owned>(self, links: [Link<W>]) -> Bool {
  every x, first in @group_of {
    every y, second in @group_of { (first == second) == connects(links, x, y) }
  }
}

// Puts together the items that have the same leader, which is an item that leads itself.
pub fn by_leader(leaders: [Size]) -> Groups {
  claim result.divides(leaders.size)
  claim every a in 0..leaders.size {
    every b in 0..leaders.size {
      (result.group_of[a] == result.group_of[b]) == (leaders[a] == leaders[b])
    }
  }

  claim if every leader in leaders { leader < leaders.size and leaders[leader] == leader } {
    result.members.size == range_list(0, leaders.size).count(item => leaders[item] == item)
  }

  var members = List<List<Size>>(), group_of = List<Size>()
  var group_led_by = List<Size?>.filled(leaders.size, none)
  for item, leader in leaders {
    invariant group_of.size == item and group_led_by.size == leaders.size
    invariant every done, group in group_of { group < members.size and members[group].has(done) }
    invariant every group, items in members {
      items.size > 0
        and (every member in items { member < item and group_of[member] == group })
        and every at in 1..items.size { items[at - 1] < items[at] }
    }

    invariant every group in 1..members.size { members[group - 1][0] < members[group][0] }
    invariant every done, group in group_of { group_led_by[leaders[done]] == group }
    invariant every head, led in group_led_by {
      if led is some(group) { group < members.size and leaders[members[group][0]] == head }
    }

    invariant members.size == group_led_by.count(led => led is not none)

    if group_led_by[leader] is some(group) {
      group_of.push(group)
      members[group].push(item)
    } else {
      group_led_by[leader] = members.size
      group_of.push(members.size)
      members.push([item])
    }
  }

  Groups { members, group_of }
}
