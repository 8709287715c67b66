// Mail that tells each person what's waiting for them. It goes out when a review reaches a new
// stage, and when an organizer asks. It never has a rating or a colleague's name in it.
import error
import smtp
import server/backend { After, Staff, Tx }
import server/jobs
import server/mail
import ../share/reviewers { min_raters }
import ./access
import ./account_mail
import ./mail_settings { Mailer }
import ./progress
import ./state { database, State }

// A job holds a person's id. The text is written as it's sent, so it's never out of date.
data Reminders {}

Reminders is jobs.Queue { name = "reminders" }

// The lines of someone's reminder. There are none if nothing is waiting for them.
fn tasks_for(db: State, id: Str, role: Int) -> List<Text> {
  year = access.latest_year(db) else return []
  if db.profile(id).has_left { return [] }
  review = db.reviews.get(year) else return []
  if review.stage == :closed { return ["Read your {year} report."] }

  var lines = List<Text>()
  if db.reviewer_count(year, id) < min_raters {
    lines.push("Nominate at least {min_raters} reviewers (due {review.plan.nominations_due}).")
  }

  names = access.names_waiting_for(db, year, id, role)
  if names > 0 {
    lines.push("Decide on {names.with_noun("name", "names")} for your team.")
  }

  own = progress.progress_of(db, year, id)
  if review.stage == :rating and own.done < own.due {
    forms = (own.due - own.done).with_noun("form", "forms")
    lines.push("Fill in {forms} (due {review.plan.ratings_due}).")
  }

  lines
}

// Returns how many people have something waiting. Nobody is queued twice.
pub fn queue_all(db: State, edit tx: Tx) -> ignorable Int {
  due = tx.members.list().items.filter(it => not tasks_for(db, it.id, it.role).is_empty())
  for member in due {
    if Reminders {}.count_for(tx, member.id) == 0 {
      Reminders {}.add(edit tx, member.id, member.id)
    }
  }

  due.size
}

export mutation send(_: Staff) -> After<Round, Int> {
  account_mail.check_can_send()
  After(Round {})
}

data Round {}

Round is backend.Change {
  fn save(self, _: Staff, edit db: State, edit tx: Tx) -> Int { queue_all(db, edit tx) }
}

// Runs until the server stops. If mail isn't set up, `account_mail.send_links` logs that.
pub fn send_queued() {
  (mailer, site_url) = account_mail.read_settings() catch _ { return }
  Reminders {}.run_calls(database, :one_peer, job => send_one(mailer, site_url, job.value))
}

fn send_one(mailer: Mailer, site_url: Href, id: Str) {
  member = database.members().get(id) else return
  lines = tasks_for(database.state(), id, member.role)
  if lines.is_empty() { return }

  address =
    smtp.Address.parse_international(member.name) else fail jobs.give_up(error.other("bad address"))
  message = smtp.Mail {
    sender: smtp.Mailbox { name: "All Around", address: mailer.sender },
    to: [smtp.Mailbox { name: "", address }],
    subject: "Your colleague feedback review",
    text: "This is waiting for you:\n\n- {lines.join("\n- ")}\n\n{site_url}\n",
  }

  with mail.Transport = mailer.relay { jobs.require_sent(mail.try_send("", message)) }
}
