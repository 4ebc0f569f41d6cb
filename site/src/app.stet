// The page: a map that fills the window, with a few panels laid over it.
import widgets/toasts
import widgets/tooltips
import ./keep/vault
import ./page/card { Card }
import ./page/cartouche { Cartouche }
import ./page/commands
import ./page/double_click
import ./page/map { TownMap }
import ./page/opening
import ./page/session
import ./page/timeline { Timeline }
import ./page/toolbar { Toolbar }
import ./page/tools

// The claims of put and remove say when a kept town may be written over or removed. The browser
// counts its locks as storage too.
claim never uses Storage.set_file except [vault.put, vault.remove, vault.take_turn]

view Page() {
  <main class="light" on.keydown={commands.press(event)} on.pointerdown={double_click.note(event)}>
    <TownMap/>
    <Cartouche/>
    <Toolbar/>
    <Card/>
    if session.is_founded { <Timeline/> }
    <Hint/>
    <toasts.ToastList/>
    <tooltips.Tooltips/>
  </main>
}

view Hint() {
  if opening.open.running {
    <div class="panel opening">
      <span class="spinner"></span>
      <p role="status">"Opening the town…"</p>
      <button class="small" on.click={opening.open.stop()}>"Cancel"</button>
    </div>
  } else if map.has_gpu == false {
    <p class="hint" role="alert">"This page needs WebGPU."</p>
  } else if session.world.is_stranded() {
    <p class="hint" role="alert">
      "No block has closed here yet. You could raze the town, and "
      if session.world.markets.size == 1 {
        "try flatter, wider ground."
      } else {
        "start with one market."
      }
    </p>
  } else {
    <p class="hint" class.brief={session.is_founded} role="status" key={tools.in_hand}>
      {tools.in_hand.hint}
    </p>
  }
}
