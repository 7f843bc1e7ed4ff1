test "no two stops overlap, however long the loop" {
  count = each(2..=40)
  spots = List.filled_by(count, index => Track(count).stop(index))
  for index, a in spots {
    for b in spots[..index] { expect (a.x - b.x).hypot(a.y - b.y) > 60.0 }
  }
}

test "each arrow points from its stop toward the next" {
  count = each(2..=40)
  track = Track(count)
  for index in 0..count {
    (from, to) = (track.stop(index), track.stop((index + 1) % count))
    angle = track.arrow(index).heading * half_turn / 180.0
    expect (to.x - from.x) * angle.cos() + (to.y - from.y) * angle.sin() > 60.0
  }
}
