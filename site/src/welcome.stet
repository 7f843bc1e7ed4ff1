// What a newcomer reads first.
import icons { Icon }
import ../../share/details { GameDetails, Title }
import ../../src/trades { Parcel }
import ./loop_diagram { LoopDrawing }
import ./sign_in { SignInForm }

pub view Welcome() {
  <main class="welcome">
    <div class="pitch">
      <p class="name"><Icon name={icons.dices}/>"Trade Loops"</p>
      <h2>"Your next favorite game is on someone else's shelf."</h2>
      <p>
        "They needn't want anything of yours. Games pass around a loop, so everyone who gives one gets one that they chose."
      </p>
      <LoopDrawing parcels={example_loop()}/>
    </div>
    <div class="door"><SignInForm/></div>
  </main>
}

fn example_loop() -> List<Parcel> {
  [
    example("Maya", "Wingspan", "Tomas"), example("Tomas", "Pandemic", "Priya"),
    example("Priya", "Azul", "Maya"),
  ]
}

fn example(sender: Str, title: Title, recipient: Str) -> Parcel {
  game = GameDetails { title }
  Parcel { game_id: title, game, sender, recipient, is_from_me: false, progress: :waiting }
}

pub view HowItWorks() {
  <ol class="steps" aria-label="How a round works">
    <li><strong>"List"</strong>"Put up the games that you're done with."</li>
    <li>
      <strong>"Tick"</strong>
      "For each one, privately tick every game that you'd be glad to get for it."
    </li>
    <li>
      <strong>"Loop"</strong>"When the round closes, as many games as possible move around loops."
    </li>
    <li><strong>"Send"</strong>"Your note says what to send to whom, and what's coming to you."</li>
  </ol>
}
