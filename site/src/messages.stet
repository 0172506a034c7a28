// The messages on a claim, and a field for the next one.
import ../../src/conversation { MessageText, Said }
import ./times

pub view Messages(said: [Said], may_write: Bool, hint: Str, on.send: MessageText) {
  fn send(text: MessageText) { await on.send(text) }

  if may_write or not said.is_empty() {
    <div class="card stack">
      <h2>"Messages"</h2>
      for i, message in said key i {
        <div class="message" class.from-desk={message.is_from_desk}>
          <p>{message.text}</p>
          <small class="muted">"{message.author}, {times.full(message.at)}"</small>
        </div>
      }
      if may_write {
        <form
          class="long-form reply"
          on.submit={
            await send(form)
            form.reset()
          }
        >
          <div>
            <textarea name="text" aria-label="Message" placeholder={hint} required></textarea>
          </div>
          <button>"Send"</button>
        </form>
      }
    </div>
  }
}
