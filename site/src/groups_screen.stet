// A collector's own groups in a round.
import calls
import icons { Icon }
import locale
import widgets/dialog
import ../../src/games
import ../../src/groups { Choice }
import ../../src/rounds
import ../../src/wants
import ./game_names { list_names, whose }
import ./group_forms { GroupDialog, Opening, RenameDialog }
import ./group_views { GroupGames }
import ./grouping { Group, with_games }
import ./layout { Empty }
import ./round_layout { RoundLayout }

view GroupsScreen(id: Text) at "/rounds/{id}/groups" in RoundLayout {
  live round = await Server.rounds.one(id)
  live listed = await Server.games.list(id)
  live lists = await Server.wants.mine(id)
  live saved = await Server.groups.mine(id)
  live shown = with_games(@saved, @listed)
  live names = list_names(@listed)
  live is_open = @round.closed_at is none
  var opening: Opening? = none

  <div class="row">
    <p class="muted intro">
      <Icon name={icons.lock}/>
      " Only you can see these."
      if @is_open {
        " A group is one box on your want lists, and brings you at most one of its games. A game that you take out is left unticked."
      }
    </p>
    if @is_open {
      <button class="primary end" on.click={@opening = Opening {}}>
        <Icon name={icons.plus}/>"New group"
      </button>
    }
  </div>
  if @shown.is_empty() {
    <Empty title="You have no groups in this round">
      if @is_open {
        <p>"Make one to ask for just one copy of a game, or just one of several."</p>
      }
    </Empty>
  } else {
    <ul class="cards group-cards">
      for group in @shown {
        ticking = @lists.filter(list => list.group_ids.has(group.id))
        <GroupCard
          round_id={id}
          group={group}
          ticked_for={ticking.filter_map(list => copy @names.get(list.game_id))}
          is_open={@is_open}
          on.put_in={@opening = value}
        />
      }
    </ul>
  }
  if @opening is some(opening) {
    <GroupDialog
      round_id={id}
      opening={opening}
      groups={@shown}
      lists={@lists}
      listed={@listed}
      on.close={@opening = none}
    />
  }
}

view GroupCard(
  round_id: Text,
  group: Group,
  ticked_for: List<Text>,
  is_open: Bool,
  on.put_in: Opening,
) {
  live decision = calls.deciding_on(group.name)
  var is_renaming = false

  action delete() {
    skip if running

    if await dialog.confirm(
      "Delete your group {group.name}?",
      detail: "Its games will be unticked on all of your lists.",
      accept: "Delete",
      is_destructive: true,
    ) {
      await Server.groups.delete(round_id, group.id, @decision.seen)
    }
  }

  <li class="card stack group-card">
    <hgroup>
      <h3>{group.name}</h3>
      <p class.warning={is_open and ticked_for.is_empty()}>
        if ticked_for.is_empty() {
          "Not ticked on any list"
        } else {
          "Ticked for {locale.list(ticked_for)}"
        }
      </p>
    </hgroup>
    <GroupGames group={group} is_open={is_open}>
      view buttons(game) {
        if is_open and group.outdated.has(game.id) {
          choice = Choice { game_id: game.id, seen_revision: game.revision }
          <button
            class="small"
            aria-label="Accept {whose(game)} again"
            on.click={await Server.groups.accept(round_id, group.id, choice)}
          >
            "Accept again"
          </button>
        }
        if is_open {
          <button
            class="small ghost"
            aria-label="Take out {whose(game)}"
            on.click={await Server.groups.take_out(round_id, group.id, game.id)}
          >
            "Take out"
          </button>
        }
      }
      <button
        class="small"
        aria-label="Review the copies for {group.name}"
        on.click={on.put_in(Opening { group, games: group.loose_copies })}
      >
        "Review"
      </button>
    </GroupGames>
    if is_open {
      <div class="row group-buttons">
        <button
          class="small"
          aria-label="Put games in {group.name}"
          on.click={on.put_in(Opening { group })}
        >
          <Icon name={icons.plus}/>"Put games in"
        </button>
        <button class="small" aria-label="Rename {group.name}" on.click={@is_renaming = true}>
          <Icon name={icons.pencil}/>"Rename"
        </button>
        <button class="small" aria-label="Delete {group.name}" on.click={delete()}>
          <Icon name={icons.x}/>"Delete"
        </button>
      </div>
    }
    if @is_renaming {
      <RenameDialog round_id={round_id} group={group} on.close={@is_renaming = false}/>
    }
  </li>
}
