// Importing the staff list. The page sends the file once for a preview, and again to apply it.
import calls
import codec
import json { Json }
import sha256
import server/backend { After, Staff, Tx }
import server/members
import server/password_reset
import ./access
import ./account_mail
import ./import_plan { Change, ImportPlan, Update }
import ./import_problems { Problem, Problems }
import ./matching { key_of }
import ./people { Person }
import ./profiles
import ./people_csv { Row }
import ./roster { Effect, Entry }
import ./state { database, JobTitle, Profile, State, UserName }

// `declined` counts names, and is none unless a review is open. The rest count people.
pub data Counts {
  invited: Int = 0,
  changed: Int = 0,
  enabled: Int = 0,
  disabled: Int = 0,
  kept: Int = 0,
  unchanged: Int = 0,
  declined: Int? = none,
}

fn counts_of(plan: ImportPlan, declined: Int?) -> Counts {
  Counts {
    invited: plan.newcomers.size,
    changed: plan.updates.count(update => update.changes_details()),
    enabled: plan.updates.count(update => update.account == :enabled),
    disabled: plan.updates.count(update => update.account == :disabled),
    kept: plan.updates.count(update => update.account == :kept),
    unchanged: plan.unchanged,
    declined,
  }
}

// Two plans have the same fingerprint if they do the same to everyone's account and details.
fn fingerprint_of(plan: ImportPlan) -> Text {
  edits = plan.edits().map(it => Printed {
    id: it.id,
    is_disabled: it.sets_disabled(),
    name: it.name,
    job_title: it.job_title,
    manager: it.manager,
  })

  codec.hex(sha256.sha256(json.encode((copy plan.newcomers, edits))))
}

// What a fingerprint has of an update. It mustn't depend on whether an account is kept.
data Printed {
  id: Text,
  is_disabled: Bool?,
  name: Change<UserName>?,
  job_title: Change<JobTitle>?,
  manager: Change<Text?>?,
}

Printed is Json

// Everyone's id, by the key of their address.
fn ids_of(everyone: [Person]) -> Map<Text, Text> {
  Map.of(everyone, person => (key_of(person.email), person.id))
}

// In a preview, a manager who is yet to be invited has no id. Nobody can have nominated them, so
// the same names are declined as if there were no manager.
fn profiles_after(db: State, plan: ImportPlan, ids: Map<Text, Text>) -> Map<Text, Profile> {
  Map.of(plan.edits(), update => {
    var profile = db.profile(update.id)
    if update.sets_disabled() is some(is_disabled) { profile.has_left = is_disabled }
    if update.job_title is some(title) { profile.job_title = title.now }
    if update.manager is some(manager) { profile.manager_id = id_at(ids, manager.now) }
    (update.id, profile)
  })
}

fn id_at(ids: Map<Text, Text>, key: Text?) -> Text? { ids.get(try key) }

// ## The preview

// A job title or a manager is "" if there's none.
pub data Difference { label: Text, was: Text, now: Text }

// Someone whose details change has a second line if they're also enabled or kept.
pub data PreviewLine { effect: Effect, name: Text, email: Text, differences: List<Difference> = [] }

pub data Proposal { counts: Counts, lines: List<PreviewLine>, fingerprint: Text }
pub type Preview = problems(List<Problem>) | ready(Proposal)

export query preview(organizer: Staff, file: List<u8>, is_whole_company: Bool) -> Preview {
  rows = people_csv.read(file)
  everyone = people.current(organizer)
  plan = import_plan.plan(rows, is_whole_company, everyone) catch Problems(found) {
    return :problems(found.all)
  }

  db = database.state()
  edited = profiles_after(db, plan, ids_of(everyone))
  declined = access.open_year(db).map(_ => profiles.names_to_decline(db, edited).size)
  :ready(Proposal {
    counts: counts_of(plan, declined),
    lines: lines_of(plan, everyone),
    fingerprint: fingerprint_of(plan),
  })
}

fn lines_of(plan: ImportPlan, everyone: [Person]) -> List<PreviewLine> {
  by_id = Map.of(everyone, person => (person.id, person))

  // Two managers may have the same name, so each is shown with their address.
  var labels = Map.of(everyone, it => (key_of(it.email), "{it.name} ({it.email})"))
  for it in plan.newcomers { labels[key_of(it.email)] = "{it.details.name} ({it.email})" }

  var lines = plan.newcomers.map(it => PreviewLine {
    effect: :invited,
    name: it.details.name,
    email: it.email,
    differences: [
      Difference { label: "Job title", was: "", now: it.details.job_title },
      Difference { label: "Manager", was: "", now: label_at(labels, it.details.manager) },
    ].filter(difference => not difference.now.is_empty()),
  })

  for update in plan.updates {
    Person { name, email, .. } = by_id[update.id]
    if update.account is some(effect) { lines.push(PreviewLine { effect, name, email }) }
    if update.changes_details() {
      lines.push(PreviewLine {
        effect: :changed,
        name,
        email,
        differences: differences(update, labels),
      })
    }
  }

  lines.sort_by(line => line.effect == :kept)  // Those come last, and the rest keep their order.
  lines
}

fn differences(update: Update, labels: Map<Text, Text>) -> List<Difference> {
  var found = List<Difference>()
  if update.name is some(Change { was, now }) { found.push(Difference { label: "Name", was, now }) }
  if update.job_title is some(Change { was, now }) {
    found.push(Difference { label: "Job title", was, now })
  }

  if update.manager is some(Change { was, now }) {
    found.push(Difference {
      label: "Manager",
      was: label_at(labels, was),
      now: label_at(labels, now),
    })
  }

  found
}

fn label_at(labels: Map<Text, Text>, key: Text?) -> Text { labels[key else return ""] }

// ## Applying it

// `fingerprint` is the preview's. The file is read here, so that other changes needn't wait for
// that.
export mutation apply(
  _: Staff,
  file: List<u8>,
  is_whole_company: Bool,
  fingerprint: Text,
) -> After<Import, Counts> {
  can_mail = account_mail.can_send()
  After(Import { rows: people_csv.read(file), is_whole_company, fingerprint, can_mail })
}

data Import { rows: List<Row>, is_whole_company: Bool, fingerprint: Text, can_mail: Bool }

Import is backend.Change {
  fn save(self, organizer: Staff, edit db: State, edit tx: Tx) -> Counts {
    // No form is taken away, and nobody's own report changes.
    claim identical(db.sheets, (old db).sheets) and identical(db.reviews, (old db).reviews)
    claim never uses members.set_role

    everyone = people.everyone(organizer, tx.members.list().items, db)
    plan = import_plan.plan(@rows, @is_whole_company, everyone) catch _ {
      fail outdated("the list now has problems")
    }

    if fingerprint_of(plan) != @fingerprint {
      fail outdated("the list would now do something different")
    }

    if not @can_mail and not plan.newcomers.is_empty() { fail account_mail.cannot_send() }
    declined = carry_out(plan, ids_of(everyone), organizer, edit db, edit tx)
    counts_of(plan, access.open_year(db).map(_ => declined))
  }
}

// The page answers this code with a fresh preview.
fn outdated(outcome: Str) -> calls.CallError {
  calls.invalid(
    "Nothing was applied. Someone's account or details changed after the preview, and {outcome}."
  ).with_code("outdated")
}

// Returns how many names were declined.
fn carry_out(
  plan: ImportPlan,
  take known: Map<Text, Text>,
  organizer: Staff,
  edit db: State,
  edit tx: Tx,
) -> Int {
  var ids = known
  for newcomer in plan.newcomers {
    member = password_reset.invite(edit tx, newcomer.email, members.as_staff(organizer), database)
    ids[key_of(newcomer.email)] = member.id
    db.names.put(member.id, newcomer.details.name)
  }

  for update in plan.updates {
    if update.name is some(name) { db.names.put(update.id, name.now) }
    match update.account {
      some(:disabled) => members.disable(edit tx, update.id, members.as_staff(organizer), database)
      some(:enabled) => members.enable(edit tx, update.id, members.as_staff(organizer), database)
      else => {}
    }
  }

  var edited = profiles_after(db, plan, ids)
  for newcomer in plan.newcomers {
    Entry { job_title, manager, .. } = newcomer.details
    edited[ids[key_of(newcomer.email)]] = Profile { job_title, manager_id: id_at(ids, manager) }
  }

  profiles.put_all(edit db, edited)
}
