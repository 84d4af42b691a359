import ./board { Seat }
import ./history { History }
import ./roster { Member }

// Radios that are all on and in one place, whose messages a test lands one by one.
data Scene { channel: Channel, fleet: Fleet, devices: List<Device>, histories: List<History> }

// The first seats are the teams, which have all just asked. The first `cut_off` of those
// are behind the ridge.
fn Scene.new(settings: Settings) -> Scene {
  size = settings.teams + settings.standby
  devices = List.filled_by(size, seat => {
    member = Member { id: u64(seat), name: "", role: :standby, is_cut_off: seat < settings.cut_off }
    Device { member, on_from: 0 }
  })

  var fleet = Fleet(size)
  for seat in 0..settings.teams { fleet.join(seat) }
  channel = Channel(settings, random.new(settings.seed))
  Scene { channel, fleet, devices, histories: List.filled(size, History()) }
}

fn Scene.land(edit self, index: Size, now: Tick = 1) {
  @channel.land(edit @fleet, index, @devices, now, (radio, earlier) => {
    @histories[radio.seat].record_progress(now, radio, earlier)
  })

  @fleet.discard(index)
}

// One team posts to 200 radios on standby, and all of those posts land at once.
fn land_200_posts(loss: Percent, repeats: Percent, seed: Int) -> Scene {
  var scene = Scene(Settings { teams: 1, standby: 200, loss, repeats, seed })
  expect scene.fleet.air.size == 200
  for index in reverse 0..200 { scene.land(index) }
  scene
}

test "a post gets a reply for each time that it's counted as heard" {
  scene = land_200_posts(each(0, 30, 100), each(0, 30, 100), 1)
  traffic = scene.channel.traffic
  expect traffic.heard + traffic.lost == 200 and traffic.missed == 0
  expect scene.fleet.air.all(message => message.kind is :reply)
  expect scene.fleet.air.size == traffic.heard + traffic.repeated
}

test "messages are lost and repeated as often as was asked" {
  expect land_200_posts(0, 0, 1).channel.traffic == Traffic { heard: 200 }
  expect land_200_posts(0, 100, 1).channel.traffic == Traffic { heard: 200, repeated: 200 }
  expect land_200_posts(100, 100, 1).channel.traffic == Traffic { lost: 200 }

  // Of 2,000 posts, 400 should be lost and 800 repeated. This allows three standard deviations.
  samples = List.filled_by(10, seed => land_200_posts(20, 50, seed).channel.traffic)
  expect 346 <= samples.sum(traffic => traffic.lost) <= 454
  expect 734 <= samples.sum(traffic => traffic.repeated) <= 866
}

test "a post crosses the ridge from the very tick of the reconnection, and not before" {
  settings = Settings { teams: 4, cut_off: 2, standby: 1, reconnect: 100, loss: 0, repeats: 0 }
  var scene = Scene(settings)

  // Each of the four teams posts to four radios. Two posts stay behind the ridge, and four in
  // front.
  (tick, heard) = each((1, 6), (50, 6), (99, 6), (100, 16), (101, 16))
  for index in reverse 0..16 { scene.land(index, tick) }
  expect scene.channel.traffic == Traffic { heard, missed: 16 - heard }
}

test "a clash is recorded with the rivals and the rank that the team's board gave" {
  seed = each(0..10)
  var scene = Scene(Settings { teams: 12, standby: 0, loss: 0, repeats: 0, seed })
  var rng = random.new(seed), highest_rank = 0
  while not scene.fleet.air.is_empty() {
    index = rng.below(scene.fleet.air.size)
    seat = scene.fleet.air[index].to
    recorded = scene.histories[seat].entries.size
    scene.land(index)

    entries = scene.histories[seat].entries[recorded..]
    if entries.first()?.event is some(:clashed(number, rivals, rank)) {
      var place = 1, holders = List<Seat>()
      for other, slot in scene.fleet.radios[seat].board.slots {
        if other < seat and slot?.is_settled == false { place += 1 }
        if other != seat and slot?.number == number { holders.push(other) }
      }

      expect rank == place and rivals == holders
      highest_rank = max(highest_rank, rank)
    }
  }

  // It needn't be 12, since a team ranks only those that it has heard of.
  expect highest_rank >= 10
}
