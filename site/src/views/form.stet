// What every form shares: how it saves, how it ends, and how its typing is kept.
import router
import widgets/dialog
import ../desk
import ../rules/board { Board, Refusal }
import ../rules/edited { Edited }
import ../rules/entry { Mistake }

// Saves a form, unless there's a mistake in it or the board refuses. Every form ends by its own
// `on.close`, whether it's saved or canceled.
pub helper saver(edited: Edited, on.saved) {
  var opened_with = desk.board
  pub var problem: Text? = none

  // Shows any mistake in what was typed.
  pub fn submit(read_and_save: fn() fails Mistake) {
    read_and_save() catch mistake { @problem = mistake.message }
  }

  pub fn save(done: Str, make_change: pure fn(edit Board) fails Refusal) {
    (part, opened) = (edited, @opened_with)
    is_saved = desk.change(done, board => {
      if part.has_changed(opened, board) { fail Refusal.out_of_date }
      make_change(edit board)
    })

    if is_saved { on.saved() }
  }
}

// Keeps a form's typing from being lost to a stray key, a click outside or a reload.
pub helper typing_guard() {
  var has_typing = false

  task ask_before_reload {
    run while @has_typing

    await router.ask_before_leaving("Leave without saving?")
  }

  pub fn note_typing() { @has_typing = true }

  pub fn reset() { @has_typing = false }

  pub fn may_close() -> Bool {
    not @has_typing
      or await dialog.confirm(
        "Discard what you've typed?",
        accept: "Discard",
        decline: "Keep editing",
        is_destructive: true,
      )
  }
}

// A dialog that holds a form.
pub view FormDialog(on.close, children: view(), ...dialog) {
  live guard = typing_guard()

  <dialog.AlertDialog
    on.input={@guard.note_typing()}
    on.close={if await @guard.may_close() { await on.close() }}
    ...
  >
    children()
  </dialog.AlertDialog>
}

// The end of a form: what's wrong with it, if anything, and its buttons.
pub view FormEnd(problem: Text?, save: Str, on.cancel) {
  // The focus brings the message into view, at the end of a long form.
  if problem is some(message) {
    <p key={message} class="alert danger" role="alert" tabindex="-1" autofocus>{message}</p>
  }
  <footer>
    <button type="button" on.click={on.cancel()}>"Cancel"</button>
    <button class="primary">{save}</button>
  </footer>
}
