// Marking a traded game as sent, and as arrived. Either can be taken back.
import server/backend { User }
import ./access
import ./state { Delivery, State }

export mutation set_sent(user: User, edit db: State, game_id: Text, is_sent: Bool) {
  delivery = access.outgoing_delivery(db, user, game_id)
  db.deliveries.put(game_id, Delivery { ..delivery, is_sent })
}

export mutation set_arrived(user: User, edit db: State, game_id: Text, has_arrived: Bool) {
  delivery = access.incoming_delivery(db, user, game_id)
  db.deliveries.put(game_id, Delivery { ..delivery, has_arrived })
}
