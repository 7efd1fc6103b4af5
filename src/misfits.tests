import ./helpers/samples { rounded_road }

test "a share below zero is always traced to a shortcut by way of its ranch" (tenths: [u8; 5]) {
  // One ranch is put beside the base, where it could be paid to join.
  var along = tenths
  along[each(0..5)] %= 15
  road = rounded_road(along)
  negative = shares.find_negative_share(road) else return
  Shortcut { from, via, to } = cause_of(road.km, negative)
  expect via == negative.stop and road.km[from][to] == road.km[from][via] + road.km[via][to] + 1
  expect [from, to].all(place => place == chart.base or negative.group[place])
}
