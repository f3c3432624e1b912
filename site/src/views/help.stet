import widgets/dialog

pub view HelpDialog(on.close) {
  <dialog.Dialog aria-label="How to play" on.close={on.close()}>
    <div class="stack">
      // If the button took the focus, a short screen would open scrolled to the end.
      <h2 tabindex="-1" autofocus>"How to play"</h2>
      <p>
        <strong>"Make a password."</strong>
        " Tap or drag some of your seven tiles into the box until every requirement is met."
      </p>
      <p>
        <strong>"Bank it, or take one more."</strong>
        " Each new requirement multiplies the pot by 2 or 3. The form reads your password and "
        "looks for something that it lacks, and your tiles may not be up to it."
      </p>
      <p>
        <strong>"Stuck?"</strong>
        " You have two tile exchanges at each form. If you give up you lose the pot, but never "
        "what you've banked. The best total after three forms wins."
      </p>
      <p>
        <strong>"Hack a friend's form."</strong>
        " When someone gives up, everyone else gets one try with the same tiles, and no hints. "
        <em>"Hack it"</em>
        " wins half the pot if your row works, and ends the tries. "
        <em>"It's impossible"</em>
        " wins a tenth if no row does. Being wrong costs nothing."
      </p>
      <p>
        <strong>"You can type, too."</strong>
        " Press a tile's letter or digit, or an animal's initial, such as "
        <kbd>"G"</kbd>
        " for the goat. "
        <kbd>"Backspace"</kbd>
        " takes one back."
      </p>
      <p>
        <strong>"To rename a player,"</strong>
        " press their name in the scores at the top."
      </p>
      <button class="primary" on.click={on.close()}>"Got it"</button>
    </div>
  </dialog.Dialog>
}
