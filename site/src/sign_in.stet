// Signing in, which loads the page afresh at the same address.
import icons { Icon }
import ../../src/account
import ./layout { Field }

pub view Welcome() {
  live has_no_accounts = Server.account.has_no_accounts()

  <hgroup class="welcome">
    <Icon name={icons.signpost}/>
    <h1>"Guidance Beside the Form"</h1>
    <p>
      "The underwriters' advice that fits your customer's answers, and the question to ask next."
    </p>
  </hgroup>
  if @has_no_accounts == true {
    <p class="alert warning sign-in">
      "This server has no accounts yet. To add the first lead underwriter, start it with ADMIN_EMAIL and ADMIN_PASSWORD."
    </p>
  }
  <SignInForm/>
}

view SignInForm() {
  <div class="card stack sign-in">
    <h2>"Welcome back"</h2>
    <form on.submit={await Server.account.sign_in(form)}>
      <Field label="Email" name="email" type="email" required autocomplete="username"/>
      <Field
        label="Password"
        name="password"
        type="password"
        required
        autocomplete="current-password"
      />
      <button class="primary">"Sign in"</button>
      // This loads a new page, so that SignInAgain doesn't stay over it.
      <a href="/forgot-password" rel="external">"Forgot your password?"</a>
    </form>
    <p class="muted">"No account? Ask an underwriter to invite you."</p>
  </div>
}

// For a session that ends while a screen is open. The same member signs in with no reload.
pub view SignInAgain() {
  // Escape does nothing, since there's no screen to go back to.
  <dialog aria-label="Sign in again" class="sign-in-again" on.cancel={}>
    <SignInForm/>

    // This follows the form so that it doesn't get the focus, where a typed space would press it.
    <div class="row">
      <p>"Your session has ended."</p>
      <button class="end" on.click={Nav.reload()}>"Continue as a visitor"</button>
    </div>
  </dialog>
}
