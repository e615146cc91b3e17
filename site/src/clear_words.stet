// Clear, by which the director takes a call's words out of its reply.
import calls { Seen }
import messages
import widgets/dialog
import ../../src/results { Standing }
import ../../src/written_in

table Say                    | text: Literal? {
  clear                      | `Clear`
  clear_one(name: Text)      | `Clear what {name} said`
  clear_question(name: Text) | `Clear what {name} said?`
  clear_detail(words: Text)  | `“{words}” will be taken out of their reply, which can't be undone.`
  by_ticks_alone             | `They'll then count by their ticks alone.`
  ticked_nothing             | `They ticked nothing, so they'll count as able to return under every plan.`
  go_back                    | `Go back`
  own_words                  | `The student entered this, so only they can change it.`
}

Say is translated

// `text` ends with a reply's words. It's followed by the button, or by why there's none.
pub view WrittenIn(text: Str, standing: Standing, on.clear) {
  <div class="written-in">
    <span>"{text} "</span>
    if standing.is_own {
      <small class="muted">{say(:own_words)}</small>
    } else {
      <button
        class="small"
        aria-label={say(:clear_one(standing.contact.name))}
        on.click={on.clear()}
      >
        {say(:clear)}
      </button>
    }
  </div>
}

// It's open while `about` is set. Draw it outside the table, so that it goes on quoting the same
// words if their row changes or goes.
pub view ClearQuestion(edit about: Standing?) {
  // The question closes first, so that after a refusal the director sees what's there now.
  action clear(standing: Standing) {
    overlap if running

    @about = none

    // allow(unchecked-edit): these are the very words that the question quoted
    await Server.written_in.clear(standing.student_id, Seen.of(standing.other))
  }

  if @about is some(standing) {
    question = say(:clear_question(standing.contact.name))
    <dialog.AlertDialog class="clearing" aria-label={question} on.close={@about = none}>
      <h2>{question}</h2>
      <p>{say(:clear_detail(standing.other))}</p>
      <p>
        {say(if standing.has_ticks { :by_ticks_alone } else { :ticked_nothing })}
      </p>
      <footer>
        <button on.click={@about = none}>{say(:go_back)}</button>
        <button class="danger" on.click={clear(standing)}>{say(:clear)}</button>
      </footer>
    </dialog.AlertDialog>
  }
}
