// The heading and the tabs that go around each of a round's screens.
import router
import widgets/tabs
import ../../src/account
import ../../src/rounds
import ./layout { Shell }
import ./round_controls { RoundControls }
import ./round_status { RoundStatus }

table Tab | label: Str        | is_result: Bool {
  note    | "Your note"       | true
  loops   | "Loops"           | true
  games   | "All games"       | false
  mine    | "Your want lists" | false
  groups  | "Your groups"     | false
}

pub view RoundLayout(id: Text, children: view()) at "/rounds/{id}" in Shell {
  live round = await Server.rounds.one(id)
  live is_organizer = await Server.account.is_organizer()
  live current = Tab.from_name(router.segments().get(2) else "") else :games

  <title>"{@round.details.title} · Trade Loops"</title>
  <header>
    <hgroup>
      <h1>{@round.details.title}</h1>
      <RoundStatus round={@round}/>
    </hgroup>
    if @is_organizer { <RoundControls round={@round}/> }
  </header>
  if not @round.details.notes.is_blank() { <p class="round-notes">{@round.details.notes}</p> }
  <tabs.Tabs
    id="round"
    aria-label="This round"
    items={Tab.all.filter(
      tab => not tab.is_result or @round.closed_at is not none or tab == @current
    )}
    selected={@current}
    on.select={
      if value == :games {
        router.push("/rounds/{id}")
      } else {
        router.push("/rounds/{id}/{value.name}")
      }
    }
  >
    view label(tab) { {tab.label} }
  </tabs.Tabs>
  <tabs.Panel id="round" class="stack">children()</tabs.Panel>
}
