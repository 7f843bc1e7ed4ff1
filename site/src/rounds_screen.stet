// The first screen, which lists the rounds.
import icons { Icon }
import ../../src/account
import ../../src/rounds { Round }
import ./layout { Empty, Shell }
import ./round_forms { NewRoundDialog }
import ./round_status { RoundStatus }
import ./welcome { HowItWorks }

view RoundsScreen() at "/" in Shell {
  live all_rounds = await Server.rounds.list()
  live is_organizer = await Server.account.is_organizer()
  var is_starting = false

  <header>
    <hgroup>
      <h1>"Trading rounds"</h1>
      <p>"Swap the games you're done with for ones you'll play."</p>
    </hgroup>
    if @is_organizer {
      <button class="primary" on.click={@is_starting = true}>
        <Icon name={icons.plus}/>"Start a round"
      </button>
    }
  </header>
  if @all_rounds.is_empty() {
    <Empty title="No rounds yet">
      <p>"Once an organizer starts one, you can list games in it."</p>
    </Empty>
  } else {
    <ul class="cards roomy">
      for round in @all_rounds { <RoundCard round={round}/> }
    </ul>
  }
  <HowItWorks/>
  if @is_starting { <NewRoundDialog on.close={@is_starting = false}/> }
}

view RoundCard(round: Round) {
  <li class="card stack round-card">
    <h3>
      <a
        href={
          if round.closed_at is none { "/rounds/{round.id}" } else { "/rounds/{round.id}/note" }
        }
      >
        {round.details.title}
      </a>
    </h3>
    <RoundStatus round={round}/>
    <p class="next-step">
      if round.closed_at is none {
        "List games and tick your wants →"
      } else {
        "Read your note and see the loops →"
      }
    </p>
  </li>
}
