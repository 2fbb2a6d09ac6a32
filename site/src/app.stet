import widgets/dialog
import ./state/handlebars { Lever }
import ./state/session
import ./views/field { Field }
import ./views/home { Home }

view Page() {
  <div
    on.keydown={press(event)}
    on.keyup={if lever_for(event.code) is some(lever) { handlebars.release(lever) }}
  >
    if session.is_open { <Field/> } else { <Home/> }
    <dialog.ConfirmDialog/>
  </div>
}

table lever_for(code: Str) -> Lever? {
  "ArrowUp" or "KeyW"    => :pedal
  "ArrowLeft" or "KeyA"  => :left
  "ArrowRight" or "KeyD" => :right
  else                   => none
}

fn press(event: KeyEvent) {
  if not session.is_open or not session.day.can_ride() or event.ctrl or event.meta or event.alt {
    return
  }

  if event.code is "ArrowDown" | "KeyS" {
    handlebars.let_go()
  } else {
    lever = lever_for(event.code) else return
    if not event.repeat { handlebars.hold(lever) }
  }

  event.prevent_default()
}
