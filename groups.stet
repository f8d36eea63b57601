// A division of the items into groups, in an order that depends only on who is with whom.

pub data Groups {
  // Each group's items, in ascending order. The groups are in the order of their first items.
  members: List<List<Size>>,
  // For each item, the position of its group in members.
  group_of: List<Size>,
}

// Puts together the items that have the same leader, which is itself an item.
pub fn by_leader(leaders: [Size]) -> Groups {
  var members = List<List<Size>>(), group_of = List<Size>()
  var group_led_by = List<Size?>.filled(leaders.size, none)
  for item, leader in leaders {
    if group_led_by[leader] is some(group) {
      group_of.push(group)
      members[group].push(item)
    } else {
      group_led_by[leader] = members.size
      group_of.push(members.size)
      members.push([item])
    }
  }

  Groups { members, group_of }
}
