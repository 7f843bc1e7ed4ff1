// A collector's name and address.
import editing { Draft }
import widgets/toasts
import ../../src/profile { Profile }
import ./layout { Field }

pub view ProfileForm(saved: Profile) {
  var draft = Draft.of(saved)

  <form
    class="card"
    edits={edit @draft}
    key={1}
    on.submit={
      await Server.profile.update(form)
      toasts.show("Your details are saved.", kind: :success)
    }
  >
    <h2>"Your details"</h2>
    <Field label="Name" value={edit @draft.name} required autocomplete="name"/>
    <label>
      "Where to send your games"
      <textarea
        value={edit @draft.address}
        data-never-store=""
        placeholder="A postal address, or how to find you at the club"
      ></textarea>
    </label>
    <p class="muted">
      "Only someone who has to send you a game sees this, and only until it arrives."
    </p>
    <button class="primary">"Save"</button>
  </form>
}

// This is for someone who has games in a round. It draws nothing once they've given an address.
pub view AddressReminder() {
  live saved = Server.profile.mine()

  if @saved is some(saved) and saved.address.is_blank() {
    <p class="alert warning">
      <span>
        "Senders won't know where your games should go. " <a href="/account">"Add your address"</a>
      </span>
    </p>
  }
}
