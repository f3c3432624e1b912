import widgets/dialog
import widgets/toasts
import ./rules/save { Save }
import ./state
import ./typing
import ./views/board { Board }
import ./views/checklist { Checklist }
import ./views/dare { BrowserCopier, Copier, DareBanner }
import ./views/hacking { Try }
import ./views/heckler { Heckler }
import ./views/masthead { Masthead }
import ./views/outcome { Outcome }
import ./views/results { Results }
import ./views/stakes { Prize, Stakes }
import ./views/window { SiteWindow }

with Copier = BrowserCopier {}

// Every handler has to save through state.apply, which is proved to lose no points.
claim never uses Storage except [Storage.get, state.apply]

// The save is never erased, and is only written once a change has been applied to it.
claim before Storage.set(_, key, _) { key != state.save_key }
claim before Storage.set_if_unchanged(_, _, _, _) { Save.apply returned _ }

view Page() {
  live is_open = state.round.stage == :open
  live open_try = state.game.open_try()

  <div class="page light" on.keydown={typing.press(event)}>
    <Masthead/>
    <DareBanner/>
    <main>
      <SiteWindow>
        if @is_open {
          <Board/>
        } else if @open_try is some(tries) {
          <Try key={tries.friend()} tries={tries}/>
        } else {
          <Outcome key={state.game.is_turn_over()}/>
        }
      </SiteWindow>
      if state.game.is_over() { <Results/> }
      <div class="demands" class.crowded={state.round.requirements.size > 6}>
        <Checklist/><Heckler/>
      </div>
      if @is_open { <Stakes/> } else if @open_try is not none { <Prize/> }
    </main>
    <dialog.ConfirmDialog/>
    <toasts.ToastList/>
  </div>
}
