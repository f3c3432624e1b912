// A link that gives a friend the same tiles.
import browser
import router
import widgets/toasts
import ../rules/game { Game, Seed }
import ../state

// A test's browser never refuses to copy, and a test can only stand in for a port of our own.
pub port Copier {
  write(text: Str) within forever -> copied | refused
}

pub data BrowserCopier {}

pub BrowserCopier is Copier {
  fn write(self, text: Str) -> Copier.write {
    if await Clipboard.write(text) { :copied } else { :refused }
  }
}

action copy_link() {
  skip if running

  link = "{window.location.origin}{window.location.pathname}?deal={state.game.seed}"
  if await Copier.write(link) is :copied {
    toasts.show("Link copied. Whoever opens it gets the same tiles.", kind: :success)
  } else {
    toasts.show("Send them this link: {link}", duration: 0s)
  }
}

pub view DareButton() {
  <button class="chunky" on.click={copy_link()}>"Dare a friend"</button>
}

fn dared_seed() -> Seed? {
  deal = try router.query("deal")
  Seed.of(try deal.to_int())
}

fn dismiss() { router.replace("?") }

fn accept(seed: Seed) {
  if state.start(Game(seed, state.game.players)) { dismiss() }
}

// Opening a link doesn't end the game in progress until the player says so.
pub view DareBanner() {
  if dared_seed() is some(seed) {
    <aside class="panel row dare">
      <p>
        <strong>"You've been dared to play deal {seed}."</strong>
        " It takes the place of the game below."
      </p>
      <button class="minor" on.click={accept(seed)}>"Take the dare"</button>
      <button class="minor" on.click={dismiss()}>"No thanks"</button>
    </aside>
  }
}
