// What came of a round: its figures, a diagram of each loop, and a table of every trade.
import extra/data_table { DataTable, FilterOption, column }
import ../../share/progress { Progress }
import ../../src/rounds
import ../../src/trades { Outcome, Parcel }
import ./layout { Empty }
import ./loop_diagram { LoopDiagram }
import ./progress_badge { ProgressBadge }
import ./round_layout { RoundLayout }

view LoopsScreen(id: Text) at "/rounds/{id}/loops" in RoundLayout {
  live round = await Server.rounds.one(id)
  live outcome = await Server.trades.outcome(id)
  live parcels = @outcome.loops.flat_map(in_loop => copy in_loop)

  if @round.closed_at is none {
    <Empty title="No loops yet"><p>"They're worked out when the round closes."</p></Empty>
  } else if @parcels.is_empty() {
    <Empty title="No games moved"><p>"The want lists didn't make any loop this time."</p></Empty>
  } else {
    <Figures outcome={@outcome} parcels={@parcels} round={@round}/>
    <p class="muted">
      "Each collector sends their game along the arrow, to the next one. Yours are in gold."
    </p>
    <div class="loops">
      for index, in_loop in @outcome.loops key index {
        <figure>
          <figcaption><strong>"Loop {index + 1}"</strong>" · {in_loop.size} games"</figcaption>
          <LoopDiagram label="Loop {index + 1}" parcels={in_loop}/>
        </figure>
      }
    </div>
    <h2>"Every trade"</h2>
    <TradeTable parcels={@parcels}/>
  }
}

view Figures(outcome: Outcome, parcels: List<Parcel>, round: rounds.Round) {
  <dl class="stats">
    <div><dt>"Games traded"</dt><dd>"{parcels.size} of {round.game_count}"</dd></div>
    <div>
      <dt>"Collectors trading"</dt><dd>"{outcome.trader_count} of {round.collector_count}"</dd>
    </div>
    <div><dt>"Loops made"</dt><dd>"{outcome.loops.size}"</dd></div>
    <div>
      <dt>"Games delivered"</dt>
      <dd>"{parcels.count(it => it.progress == :arrived)} of {parcels.size}"</dd>
    </div>
  </dl>
}

view TradeTable(parcels: List<Parcel>) {
  live stages = Progress.all.map(it => FilterOption { value: it.name, label: it.label })
  live columns = [
    column("game.title", "Game", cell_class: "wrap"),
    column("sender", "From"),
    column("recipient", "To"),
    column("progress", "Delivery", options: @stages, cell_class: "card-top"),
  ]
  live table =
    data_table.table(parcels, parcel => parcel.game_id, @columns, default_sort: "game.title")

  <DataTable table={@table} label="Trades">
    view cell(parcel, field) {
      match field {
        "progress" => <ProgressBadge progress={parcel.progress}/>
        else => "{@table.cell_text(parcel, field)}"
      }
    }
  </DataTable>
}
