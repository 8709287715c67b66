// The first screen, which has the user's own part in the latest review.
import ../../src/reviews
import ./layout { Shell }

view HomeScreen() at "/" in Shell {
  live latest = await Server.reviews.latest()

  if @latest is some(review) {
    <h1>"Your {review.year} review"</h1>
  } else {
    <h1>"No review has started yet"</h1>
  }
}
