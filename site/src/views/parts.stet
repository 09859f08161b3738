// Small pieces that several screens share.
import icons { Icon }
import router
import widgets/dialog
import ../desk
import ../rules/advice { Advice }
import ../rules/board { Container }
import ../words

// `label` is for screen readers, and says which thing the button acts on.
pub view IconButton(icon: icons.Drawing, tip: Str, label: Str, ...button) {
  <button type="button" class="ghost icon" aria-label={label} data-tip={tip} ...>
    <Icon name={icon}/>
  </button>
}

// The next row takes the place of one that's removed, so a double click would remove both.
pub view RemoveButton(on.remove, children: view(), ...button) {
  <button type="button" data-tip="Remove" on.click={if event.click_count <= 1 { on.remove() }} ...>
    children()
  </button>
}

// "A, B and C", with each number kept on one line.
pub view Numbers(containers: [Container]) {
  for at, container in containers key container.id {
    if at > 0 {
      {if at == containers.size - 1 { " and " } else { ", " }}
    }
    <span style.white-space="nowrap">{words.number(container.number)}</span>
  }
}

// The day of a plan's first truck, to follow its numbers, unless that's today.
pub view FirstTruckDay(advice: Advice) {
  if advice.plan.first()?.day is some(day) and day != desk.today {
    " "
    <span style.white-space="nowrap">{words.when(day, desk.today)}</span>
  }
}

// Keeps a form's typing from being lost to a stray key, a click outside or a reload.
pub helper typing_guard() {
  var has_typing = false

  task ask_before_reload {
    run while @has_typing

    await router.ask_before_leaving("Leave without saving?")
  }

  pub fn note_typing() { @has_typing = true }

  pub fn reset() { @has_typing = false }

  pub fn may_close() -> Bool {
    not @has_typing
      or await dialog.confirm(
        "Discard what you've typed?",
        accept: "Discard",
        decline: "Keep editing",
        is_destructive: true,
      )
  }
}

// A dialog that holds a form.
pub view FormDialog(on.close, children: view(), ...dialog) {
  live guard = typing_guard()

  <dialog.AlertDialog
    on.input={@guard.note_typing()}
    on.close={if await @guard.may_close() { await on.close() }}
    ...
  >
    children()
  </dialog.AlertDialog>
}

// The end of a form: what's wrong with it, if anything, and its buttons.
pub view FormEnd(problem: Text?, save: Str, on.cancel) {
  // The focus brings the message into view, at the end of a long form.
  if problem is some(message) {
    <p key={message} class="alert danger" role="alert" tabindex="-1" autofocus>{message}</p>
  }
  <footer>
    <button type="button" on.click={on.cancel()}>"Cancel"</button>
    <button class="primary">{save}</button>
  </footer>
}
