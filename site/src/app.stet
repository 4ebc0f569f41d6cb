// The page: a map that fills the window, with a few panels laid over it.
import widgets/toasts
import widgets/tooltips
import ./page/card { Card }
import ./page/cartouche { Cartouche }
import ./page/commands
import ./page/map { TownMap }
import ./page/session
import ./page/timeline { Timeline }
import ./page/toolbar { Toolbar }
import ./page/tools

view Page() {
  <main class="light" on.keydown={commands.press(event)}>
    <TownMap/>
    <Cartouche/>
    <Toolbar/>
    <Card/>
    if session.is_founded { <Timeline/> }
    <Hint/>
    <toasts.ToastList/>
    <tooltips.Tooltips/>
  </main>
}

view Hint() {
  if map.has_gpu == false {
    <p class="hint" role="alert">"This page needs WebGPU."</p>
  } else if session.world.is_stranded() {
    <p class="hint" role="alert">
      "No block could be closed here. Raze the town, and try flatter, wider ground."
    </p>
  } else {
    <p class="hint" class.brief={session.is_founded} role="status" key={tools.in_hand}>
      {tools.in_hand.hint}
    </p>
  }
}
