// What a reset link or an invitation opens.
import router
import ../../src/reset
import ./layout { Field, Lobby }

// The mailed link is /reset#CODE. Opening a second one in the same tab changes only the code.
view ChoosePassword() at "/reset" in Lobby {
  var is_set = false

  <title>"Choose a password"</title>
  <h1>"Choose a password"</h1>
  if @is_set and router.fragment().is_empty() {
    <p role="status">"Your password has been set."</p>
    // Someone else may be signed in on this browser.
    <button class="primary" autofocus on.click={Server.sign_out("/")}>"Sign in with it"</button>
  } else {
    <form
      class="card"
      on.submit={
        await Server.reset.set_password(router.fragment(), form)
        @is_set = true
        router.replace("/reset")
      }
    >
      <Field label="Password" name="password" type="password" required autocomplete="new-password"/>
      <button class="primary">"Set password"</button>
      <a href="/forgot-password">"Get a new link"</a>
    </form>
  }
}
