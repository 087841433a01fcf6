// Asks the office why it's saying no.
import widgets/dialog
import ../../share/stages { Reason }

pub view ReasonDialog(title: Str, accept: Str, on.send: Reason, on.close) {
  fn send(reason: Reason) {
    await on.send(reason)
    await on.close()
  }

  <dialog.Dialog aria-label={title} on.close={on.close()}>
    <h2>{title}</h2>
    <form on.submit={await send(form)}>
      <label>
        "Reason"
        <textarea name="reason" rows="3" required autofocus></textarea>
      </label>
      <footer>
        <button type="button" on.click={on.close()}>"Cancel"</button>
        <button class="danger">{accept}</button>
      </footer>
    </form>
  </dialog.Dialog>
}
