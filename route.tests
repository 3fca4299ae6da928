type Serial = Int where 0 <= it < 6

test "a route is what a search for each gate in turn finds" (listed: List<(Serial, Bool)>) {
  owner = Notify.new()
  mentions = List.filled_by(listed.size, place => Mention {
    rank: Rank { owner, serial: listed[place].0 },
    place,
    is_write: listed[place].1,
  })

  var expected = List<Mention>()
  for serial in 0..6 {
    place = listed.find_where(item => item.0 == serial) else continue
    is_write = listed.any(item => item.0 == serial and item.1)
    expected.push(Mention { rank: Rank { owner, serial }, place, is_write })
  }

  expect plan(mentions) == expected
}

test "a gate under other locks isn't taken for the one that has its serial" {
  mentions = List.filled_by(2, place => Mention {
    rank: Rank { owner: Notify.new(), serial: 0 },
    place,
    is_write: false,
  })

  expect plan(mentions) == mentions
}
