// The question that's asked before a button throws away a person's work.
import widgets/dialog
import ../experiment { Command }
import ./screen
import ./session

pub view Question() {
  if session.pending is some(pending) {
    <dialog.AlertDialog
      class="confirm"
      aria-labelledby="question"
      aria-describedby="loss"
      on.close={session.keep_tank()}
    >
      <h2 id="question">"Throw away what you've built?"</h2>
      <p id="loss">{loss(pending.command)}</p>
      <div class="confirm-buttons">
        <button autofocus on.click={session.keep_tank()}>"Keep my tank"</button>
        <ThrowAwayButton/>
      </div>
    </dialog.AlertDialog>
  }
}

// This is a view of its own so that app.stet can claim that nothing else gives this answer.
pub view ThrowAwayButton() {
  <button
    class="danger"
    on.click={
      command = session.pending?.command else return
      session.throw_tank_away()
      screen.show_outcome(command)
    }
  >
    "Throw it away"
  </button>
}

table loss(command: Command) -> Str {
  :rebuild => "Everything that you've built since the last thump or shake would be lost."
  else     => "Your own tank would be lost, with its soil, water and models. The notebook would stay."
}
