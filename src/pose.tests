import ./dance { counted_in, ticks_per_move }
import ./puppet { Puppet }

test "every move visibly moves a bone, and stays on the stage" {
  move = each(Move.all)
  var dancer = Puppet.new(), furthest = 0.0
  dancer.perform(choreography(move, 0.0))
  start = dancer.bodies
  for tick in 0..ticks_per_move {
    dancer.perform(choreography(move, F64(tick) / F64(ticks_per_move)))
    for at, body in dancer.bodies {
      furthest = max(furthest, body.at.distance(start[at].at))
      expect 2.0 < body.at.y < geometry.floor_y
    }
  }

  expect furthest > 1.5
}

test "the dance takes each move's own pose, in turn" {
  var dance = counted_in([])
  for move in Move.all {
    for tick in 0..ticks_per_move {
      expect dance.pose() == choreography(move, F64(tick) / F64(ticks_per_move))
      dance.tick()
    }
  }
}

test "a bare skull's Nod is as deep as a whole skeleton's, and goes no lower than it rests" {
  var bare = counted_in([:ribs]), whole = counted_in([])
  for _ in 0..ticks_per_move {
    expect bare.pose().head == whole.pose().head.minus(point(0.0, nod_depth))
    expect bare.pose().head.y <= 0.0
    bare.tick()
    whole.tick()
  }
}
