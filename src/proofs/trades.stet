// What the proof about a round's loops needs along the way.
part of trades

spec fn times_in(loops: [List<Text>], id: Str) -> Int {
  loops.sum(ids => ids.count(it => it == id))
}

spec fn has_whole_loops(db: State, ids: [Text]) -> Bool {
  every id: Text {
    if db.trades.row(id) is some(trade) and ids.has(trade.received_id) { ids.has(id) }
  }
}

// Whether each of these games is given up for another of them.
spec fn is_finished(db: State, ids: Set<Text>) -> Bool {
  every id in ids {
    db.trades.row(id) is some(trade) and ids.has(trade.received_id)
  }
}

proof fn shows_as_often(loops: [List<Text>], shown: [List<Parcel>]) {
  require shown.size == loops.size
  require every i, parcels in shown { identical(parcels.map(it => it.game_id), loops[i]) }
  claim every id: Text { times_shown(shown, id) == times_in(loops, id) }

  if loops.size > 0 {
    last = loops.size - 1
    shows_as_often(loops[..last], shown[..last])
    prove every id: Text {
      shown[last].count(it => it.game_id == id) == loops[last].count(it => it == id)
    }
  }
}
