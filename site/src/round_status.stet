// A line that says whether a round is open, and how large it is.
import locale
import ../../src/rounds { Round }

pub view RoundStatus(round: Round) {
  var today = locale.local_date(Clock.now())

  <p class="row round-status">
    if round.closed_at is some(closed_at) {
      <span class="badge">"Closed {locale.moment_date(closed_at)}"</span>
    } else if round.details.closes_on is some(day) {
      if @today is some(today) and day < today {
        <span class="badge warning">"Still open, but was due to close {locale.date(day)}"</span>
      } else {
        <span class="badge success">"Open, due to close {locale.date(day)}"</span>
      }
    } else {
      <span class="badge success">"Open"</span>
    }
    <span class="muted">
      "{round.game_count.with_noun("game", "games")} from "
      {round.collector_count.with_noun("collector", "collectors")}
    </span>
  </p>
}
