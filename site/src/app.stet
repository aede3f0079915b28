import widgets/shortcuts
import widgets/tabs
import widgets/toasts
import widgets/tooltips
import ./state/grip
import ./state/planner
import ./views/chart { Chart }
import ./views/commands { carry_out, commands }
import ./views/double_presses { drop_stray_presses }
import ./views/gazette { Gazette }
import ./views/harbor_tabs { HarborTabs }
import ./views/help { Help }
import ./views/ledger { Ledger }
import ./views/sharing { ClipboardCopier, Copier, LinkWarning }
import ./views/threads { Threads }
import ./views/transport { Transport }
import ./views/watching { WatchLine }

with Copier = ClipboardCopier {}

view Page() {
  var listener = shortcuts.Listener()

  fn hear(key: KeyEvent) {
    if key.key == "Escape" { grip.give_up() }
    if @listener.press(key, commands) is some(order) { carry_out(order) }
  }

  <main class="light" on.mount={drop_stray_presses()} on.keydown={hear(event)}>
    <header>
      <h1>"Moorings " <i>"for a Drifting City"</i></h1>
      <HarborTabs/>
      <Help/>
    </header>
    <tabs.Panel id="harbors"><Desk key={planner.harbor_index}/></tabs.Panel>
    <toasts.ToastList/>
    <tooltips.Tooltips/>
  </main>
}

view Desk() {
  <div class="desk">
    <LinkWarning/>
    <div class="stack"><Chart/><WatchLine/><Transport/></div>
    <Ledger/>
    <Threads/>
    <Gazette/>
  </div>
}
