// Marking a traded game as sent, and as arrived. Either can be taken back.
import server/backend { User }
import ./access
import ./state { Delivery, State }

export mutation set_sent(user: User, edit db: State, game_id: Text, is_sent: Bool) {
  claim succeeds == ((old db).sender_of(game_id) == user.id)
  claim if succeeds {
    db.delivery(game_id) == Delivery { ..(old db).delivery(game_id), is_sent }
  }

  delivery = access.outgoing_delivery(db, user, game_id)
  db.deliveries.put(game_id, Delivery { ..delivery, is_sent })
}

export mutation set_arrived(user: User, edit db: State, game_id: Text, has_arrived: Bool) {
  claim succeeds == ((old db).recipient_of(game_id) == user.id)
  claim if succeeds {
    db.delivery(game_id) == Delivery { ..(old db).delivery(game_id), has_arrived }
  }

  delivery = access.incoming_delivery(db, user, game_id)
  db.deliveries.put(game_id, Delivery { ..delivery, has_arrived })
}
