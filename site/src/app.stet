// The page. Each screen is a view with an address. To add one, write it in a file of its own and
// import that file here.
import calls { CallError }
import site
import ./layout { Layout }
import ./account_screen
import ./buyer_screen
import ./buyers_screen
import ./compare_screen
import ./grading_screen
import ./haulage_screen
import ./log_screen
import ./logs_screen
import ./new_sale_screen
import ./people_screen
import ./prices_screen
import ./reset_screens
import ./sale_screen
import ./sales_screen
import ./sign_in { SignInForm }

// A half-entered sale may have a payment in it, and growers share phones.
const config = site.Config { erase_unsent_at_sign_out: true }

// This takes a screen's place if there's no such address, or if a query that the screen awaits is
// refused. It's drawn inside the Shell only if that has loaded, so it brings its own spacing.
view ErrorPage(error: CallError) at else in Layout {
  // If a session has just ended, the layout is already offering a sign-in.
  if error.kind is :signed_out and not Server.session_ended {
    <FrontDoor/>
  } else {
    <div class="empty">
      <h1>{error.message}</h1>
      <a class="button" href="/">"Back to the start"</a>
    </div>
  }
}

view FrontDoor() {
  <main class="stack lobby">
    <div class="end-grain stack">
      <h1>"How Buyers Grade Our Teak"</h1>
      <p>
        "The best price list doesn't always bring the best payment. "
        "We pool what each buyer makes of our logs, so that you know before you sell."
      </p>
    </div>
    <SignInForm/>
  </main>
}
