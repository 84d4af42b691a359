import ./roster { Member }

type Spot = off | base | hill | quarry

test "there's cover exactly if one place has more than half of the roster on" (spots: List<Spot>) {
  back_at: Tick? = each(none, 1)
  devices = spots.map(spot => Device {
    member: Member { id: 0, name: "", role: :standby },
    place: if spot is :off { "base" } else { spot.name },
    on_from: if spot is :off { back_at } else { 0 },
  })

  expect has_cover(devices, 0)
    == Spot.all.any(spot => spot is not :off and 2 * spots.count(each => each == spot) > spots.size)
}

test "ticks that follow each other are one gap" {
  var gaps = Gaps()
  for tick in [0, 1, 2, 4, 6, 7] { gaps.add(tick) }
  expect gaps.list.map(gap => (gap.first, gap.last)) == [(0, 2), (4, 4), (6, 7)]
}
