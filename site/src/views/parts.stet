// Small pieces that several screens share.
import icons { Icon }
import ../desk
import ../rules/advice { Advice }
import ../rules/board { Container }
import ../words

// `label` is for screen readers, and says which thing the button acts on.
pub view IconButton(icon: icons.Drawing, tip: Str, label: Str, ...button) {
  <button type="button" class="ghost icon" aria-label={label} data-tip={tip} ...>
    <Icon name={icon}/>
  </button>
}

// A button that offers the next row, move or container as soon as it has acted on one. It takes a
// double click as one press, which would otherwise act on both.
pub view SinglePressButton(on.press, children: view(), ...button) {
  <button type="button" on.click={if event.click_count <= 1 { on.press() }} ...>
    children()
  </button>
}

pub view RemoveButton(on.remove, children: view(), ...SinglePressButton) {
  <SinglePressButton data-tip="Remove" on.press={on.remove()} ...>children()</SinglePressButton>
}

// "A, B and C", with each number kept on one line.
pub view Numbers(containers: [Container]) {
  for at, container in containers key container.id {
    if at > 0 {
      {if at == containers.size - 1 { " and " } else { ", " }}
    }
    <span style.white-space="nowrap">{words.number(container.number)}</span>
  }
}

// The day of a plan's first truck, to follow its numbers, unless that's today.
pub view FirstTruckDay(advice: Advice) {
  if advice.plan.first()?.day is some(day) and day != desk.today {
    " "
    <span style.white-space="nowrap">{words.when(day, desk.today)}</span>
  }
}
