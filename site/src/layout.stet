// What the screens share.
import icons { Icon }
import widgets/dialog
import widgets/toasts
import ./sign_in { SignInAgain }

// Goes around every screen.
pub view Layout(children: view()) {
  <title>"Quayside"</title>
  if Server.session_ended { <SignInAgain/> }

  // An invisible screen keeps its typing and its scroll position.
  <div class.signed-out={Server.session_ended}>
    children()
    <dialog.ConfirmDialog/>
    <toasts.ToastList/>
  </div>

  // The last title wins, and the screen's may be private.
  if Server.session_ended { <title>"Sign in again"</title> }
}

// An input and its label. If what's typed is refused, Stet puts the reason after the label, inside
// the div.
pub view Field(label: Str, ...input) {<div><label>{label} <input .../></label></div>}

// This isn't `type="email"`, in which Chromium would change müller.de to its other spelling, and
// straße.de to another domain. Its form says `novalidate`, and leaves the checking to the server.
pub view EmailField(label: Str, ...Field) {
  <Field
    label={label}
    name="email"
    inputmode="email"
    autocapitalize="none"
    autocorrect="off"
    spellcheck="false"
    required
    ...
  />
}

// Stands in for a list that has no rows, and says how to get some.
pub view Empty(title: Str, children: view()) {
  <div class="empty">
    <Icon name={icons.anchor}/>
    <h3>{title}</h3>
    children()
  </div>
}
