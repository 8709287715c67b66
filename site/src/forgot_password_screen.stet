// Asking for a link to choose a new password.
import ../../src/reset
import ./layout { Field, Lobby }

view ForgotPassword() at "/forgot-password" in Lobby {
  var is_sent = false

  <title>"Forgot your password?"</title>
  <h1>"Forgot your password?"</h1>
  <form
    class="card"
    on.submit={
      @is_sent = false
      await Server.reset.send_link(form)
      @is_sent = true
    }
  >
    <Field label="Email" name="email" type="email" required autocomplete="email" autofocus/>
    <button class="primary">"Send a link"</button>
    <p role="status">
      if @is_sent {
        "If that address has an account, a link is on its way. We send at most one every ten minutes. But none is sent for an invitation that has ended, so if yours no longer works, ask an organizer to invite you again."
      }
    </p>
    <a href="/">"Back"</a>
  </form>
}
