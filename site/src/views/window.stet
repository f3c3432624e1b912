import icons { Icon }
import ../rules/game { forms_per_game }
import ../state
import ../words/sites { site_of }

// The pretend browser window in which the current site's form appears.
pub view SiteWindow(children: view()) {
  live site = site_of(state.game)

  <section class="panel window" aria-label="Sign-up form">
    <div class="title-bar">
      <span class="dots"></span>
      <span class="address"><Icon name={icons.lock}/>{@site.address}</span>
      <span class="progress">"Form {state.game.form() + 1} of {forms_per_game}"</span>
    </div>
    <div class="content">
      <hgroup><h2>{@site.title}</h2><p>{@site.pitch}</p></hgroup>
      children()
    </div>
  </section>
}
