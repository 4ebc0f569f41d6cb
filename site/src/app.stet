// The page: a map that fills the window, with a few panels laid over it.
import widgets/toasts
import widgets/tooltips
import ./page/commands
import ./page/card { Card }
import ./page/cartouche { Cartouche }
import ./page/map { TownMap }
import ./page/session
import ./page/timeline { Timeline }
import ./page/toolbar { Toolbar }
import ./page/tools

view Page() {
  <main class="light" on.keydown={commands.press(event)}>
    <TownMap/>
    <Cartouche/>
    <Toolbar/>
    <Card/>
    if session.is_founded { <Timeline/> }
    <p
      class="hint"
      class.brief={session.is_founded and map.has_gpu == true}
      role="status"
      key={tools.in_hand}
    >
      if map.has_gpu == false { "This page needs WebGPU." } else { {tools.in_hand.hint} }
    </p>
    <toasts.ToastList/>
    <tooltips.Tooltips/>
  </main>
}
