// Mail that tells each person what's waiting for them. It goes out when a review reaches a new
// stage, and when an organizer asks. It never has a rating or a colleague's name in it.
import error
import json { Json }
import smtp
import server/backend { After, Staff, Tx }
import server/jobs
import server/mail
import ../share/reviewers { min_raters }
import ./access
import ./account_mail
import ./mail_settings { Mailer }
import ./progress
import ./state { database, State }

// Whom to mail, and about which review. The text is written as it's sent, so it's never out of
// date. With no year, it's about the latest review.
data Reminder { id: Text, year: Int? }

Reminder is Json { is_saved = true }

data Reminders {}

Reminders is jobs.Queue {
  name = "reminders"
  Value = Reminder

  // An earlier release's job holds just the id.
  fn read(saved: jobs.SavedJson) -> Reminder {
    saved.read<Reminder>() catch _ { Reminder { id: saved.text(), year: none } }
  }
}

// The lines of someone's reminder. There are none if nothing is waiting for them.
fn tasks_for(db: State, year: Int, id: Str, role: Int) -> List<Text> {
  if db.profile(id).has_left { return [] }
  review = db.reviews.get(year) else panic("a review is never removed")
  if review.stage == :closed { return ["Read your {year} report."] }

  var lines = List<Text>()
  if db.reviewer_count(year, id) < min_raters {
    lines.push("Nominate at least {min_raters} reviewers (due {review.plan.nominations_due}).")
  }

  names = access.names_waiting_for(db, year, id, role)
  if names > 0 {
    lines.push("Decide on {names.with_noun("name", "names")} for your team.")
  }

  own = progress.progress_of(db, year, id)
  if review.stage == :rating and own.done < own.due {
    forms = (own.due - own.done).with_noun("form", "forms")
    lines.push("Fill in {forms} (due {review.plan.ratings_due}).")
  }

  lines
}

// Returns how many people have something waiting. Nobody is queued twice for one review.
pub fn queue_all(db: State, edit tx: Tx) -> ignorable Int {
  year = access.latest_year(db) else return 0
  due = tx.members.list().items.filter(it => not tasks_for(db, year, it.id, it.role).is_empty())
  for member in due {
    // A job that's there is replaced, since its text may already have been written.
    owner: Text = "{member.id} {year}"
    Reminders {}.remove_for(edit tx, owner)
    Reminders {}.add(edit tx, owner, Reminder { id: member.id, year })
  }

  due.size
}

export mutation send(_: Staff) -> After<Round, Int> {
  account_mail.check_can_send()
  After(Round {})
}

data Round {}

Round is backend.Change {
  fn save(self, _: Staff, edit db: State, edit tx: Tx) -> Int { queue_all(db, edit tx) }
}

// Runs until the server stops. If mail isn't set up, `account_mail.send_links` logs that.
pub fn send_queued() {
  (mailer, site_url) = account_mail.read_settings() catch _ { return }
  Reminders {}.run_calls(database, :one_peer, job => send_one(mailer, site_url, job.value))
}

fn send_one(mailer: Mailer, site_url: Href, reminder: Reminder) {
  member = database.members().get(reminder.id) else return
  db = database.state()
  year = reminder.year else (access.latest_year(db) else return)
  lines = tasks_for(db, year, member.id, member.role)
  if lines.is_empty() { return }

  address =
    smtp.Address.parse_international(member.name) else fail jobs.give_up(error.other("bad address"))
  message = smtp.Mail {
    sender: smtp.Mailbox { name: "All Around", address: mailer.sender },
    to: [smtp.Mailbox { name: "", address }],
    subject: "Your colleague feedback review",
    text: "This is waiting for you:\n\n- {lines.join("\n- ")}\n\n{site_url}\n",
  }

  with mail.Transport = mailer.relay { jobs.require_sent(mail.try_send("", message)) }
}
