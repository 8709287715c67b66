// The first screen, which has the user's own part in the latest review.
import ../../src/reviews
import ./layout { Layout }

view HomeScreen() at "/" in Layout {
  live latest = await Server.reviews.latest()

  if @latest is some(review) {
    <h1>"Your {review.year} review"</h1>
  } else {
    <h1>"No review has started yet"</h1>
  }
  <button on.click={Server.sign_out("/")}>"Sign out"</button>
}
