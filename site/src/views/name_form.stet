// The dialog that New game and Rename share. Their fields have no maxlength, which would count
// spaces and each half of an emoji, and so cut a name short.
import widgets/dialog

pub view NameForm(label: Str, button: Str, refusal: Text?, children: view(), on.submit, on.close) {
  <dialog.Dialog aria-label={label} on.close={on.close()}>
    <form on.submit={on.submit()}>
      children()
      if refusal is some(reason) { <p class="danger" role="alert">{reason}</p> }
      <footer>
        <button type="button" on.click={on.close()}>"Cancel"</button>
        <button class="primary">{button}</button>
      </footer>
    </form>
  </dialog.Dialog>
}
