// Small pieces that several screens share.
import icons { Icon }

// `label` is for screen readers, and says which thing the button acts on.
pub view IconButton(icon: icons.Drawing, tip: Str, label: Str, ...button) {
  <button type="button" class="ghost icon" aria-label={label} data-tip={tip} ...>
    <Icon name={icon}/>
  </button>
}

// The end of a form: what's wrong with it, if anything, and its buttons.
pub view FormEnd(problem: Text?, save: Str, on.cancel) {
  // The focus brings the message into view, at the end of a long form.
  if problem is some(message) {
    <p key={message} class="alert danger" role="alert" tabindex="-1" autofocus>{message}</p>
  }
  <footer>
    <button type="button" on.click={on.cancel()}>"Cancel"</button>
    <button class="primary">{save}</button>
  </footer>
}
