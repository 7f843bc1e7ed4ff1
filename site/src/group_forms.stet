// Making a group, putting games in one and renaming it.
import editing { Draft }
import locale
import extra/data_table { Query }
import widgets/dialog
import ../../share/copies { count_copies }
import ../../share/details { GroupName }
import ../../src/games { Game }
import ../../src/groups { Choice }
import ../../src/wants { ShownList }
import ./game_columns { game_columns }
import ./game_names { list_names, title_key, whose }
import ./game_views { ConditionBadge }
import ./grouping { Group, list_changes, ungrouped }
import ./layout { Field }

// What the dialog opens with. `group` is the one to put games in, or none to make a new one.
pub data Opening { group: Group? = none, name: Text = "", games: List<Game> = [] }

pub view GroupDialog(
  round_id: Text,
  opening: Opening,
  groups: List<Group>,
  lists: List<ShownList>,
  listed: List<Game>,
  on.close,
) {
  // Each game is sent with the revision that was chosen, so an edit since then is refused.
  var revisions = Map.of(opening.games, game => (copy game.id, game.revision))
  live candidates = ungrouped(listed, groups)
  live names = list_names(listed)
  live chosen = @candidates.filter(game => @revisions.has(game.id))
  live heading = if opening.group is some(group) {
    "Put games in {group.name}"
  } else {
    "New group"
  }

  fn save(name: GroupName?) {
    games = @chosen.map(game => Choice { game_id: game.id, seen_revision: @revisions[game.id] })
    if opening.group is some(group) {
      await Server.groups.put_in(round_id, group.id, games)
    } else {
      _ = await Server.groups.add(round_id, name else panic("a new group has a name"), games)
    }
  }

  <dialog.Dialog class="group-dialog" aria-label={@heading} on.close={on.close()}>
    <div class="stack">
      <hgroup>
        <h2>{@heading}</h2>
        <p>"You'll get at most one of a group's games, and can't tick them singly."</p>
      </hgroup>
      <GamePicker candidates={@candidates} revisions={edit @revisions}/>
      // allow(unchecked-edit): the name is a suggestion for a new group, and replaces nothing.
      <form
        on.submit={
          await save(form)
          form.reset()
          await on.close()
        }
      >
        if opening.group is none {
          <Field label="Group name" name="name" value={opening.name} required autocomplete="off"/>
        }
        <div class="stack list-changes" role="status">
          for change in list_changes(lists, opening.group?.id, @chosen) {
            name = @names.get(change.game_id) else continue
            games = locale.list(change.games.map(whose))
            <p class="alert warning">
              "The list for {name} will {if change.is_gain { "gain" } else { "lose" }} {games}."
            </p>
          }
        </div>
        <footer>
          <span class="muted">"{@chosen.size.with_noun("game", "games")} chosen"</span>
          <button type="button" on.click={on.close()}>"Cancel"</button>
          <button class="primary">"Save group"</button>
        </footer>
      </form>
    </div>
  </dialog.Dialog>
}

// `revisions` has each chosen game's, as it was when it was chosen.
view GamePicker(candidates: List<Game>, edit revisions: Map<Text, Int>) {
  var shows_only_chosen = @revisions.size > 0
  var query = Query { page_size: 10 }
  live copy_counts = count_copies(candidates.map(title_key))
  live rows = candidates.filter(game => not @shows_only_chosen or @revisions.has(game.id))
  live table = data_table.table(
    @rows,
    game => game.id,
    game_columns(),
    @query,
    default_sort: "details.title",
    on.query: @query = value,
  )

  fn choose_every_copy(title: Str) {
    for game in candidates {
      if title_key(game) == title { @revisions[game.id] = game.revision }
    }
  }

  for game in candidates if (@revisions.get(game.id) else game.revision) != game.revision {
    <div class="alert warning row">
      <p>
        "{whose(game)} has been edited since you chose it. Choose it again if you still want it."
      </p>
      <button
        class="small end"
        aria-label="Leave out {whose(game)}"
        on.click={_ = @revisions.swap_remove(game.id)}
      >
        "Leave it out"
      </button>
    </div>
  }
  <div class="row">
    <data_table.Search table={@table} label="Search games"/>
    <label>
      <input type="checkbox" role="switch" checked={edit @shows_only_chosen}/>"Only chosen"
    </label>
  </div>
  <data_table.Table
    table={@table}
    label="Games to choose from"
    empty={
      if @shows_only_chosen { "Nothing is chosen." } else { "There are no more games to group." }
    }
  >
    view cell(game, field) {
      match field {
        "details.title" => <div class="row">
          <label class="tick-row">
            <input
              type="checkbox"
              aria-label="Choose {whose(game)}"
              checked={@revisions.get(game.id) == game.revision}
              on.change={
                if checked {
                  @revisions[game.id] = game.revision
                } else {
                  _ = @revisions.swap_remove(game.id)
                }
              }
            />
            <span><strong>{game.details.title}</strong><small>{game.details.notes}</small></span>
          </label>
          if @copy_counts.get(title_key(game)) is some(count) and count > 1 {
            <button
              class="small end"
              aria-label="Choose all {count} copies, like {whose(game)}"
              on.click={choose_every_copy(title_key(game))}
            >
              "Choose all {count}"
            </button>
          }
        </div>
        "details.condition" => <ConditionBadge condition={game.details.condition}/>
        else => "{@table.cell_text(game, field)}"
      }
    }
  </data_table.Table>
  <data_table.Footer table={@table}/>
}

pub view RenameDialog(round_id: Text, group: Group, on.close) {
  var draft = Draft.of(group.name)

  <dialog.Dialog aria-label="Rename your group" on.close={on.close()}>
    <form
      edits={edit @draft}
      key={group.id}
      on.submit={
        await Server.groups.rename(round_id, group.id, form)
        on.close()
      }
    >
      <h2>"Rename your group"</h2>
      <Field label="Group name" value={edit @draft} required autofocus autocomplete="off"/>
      <footer>
        <button type="button" on.click={on.close()}>"Cancel"</button>
        <button class="primary">"Save"</button>
      </footer>
    </form>
  </dialog.Dialog>
}
