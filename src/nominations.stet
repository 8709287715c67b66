// The colleagues whom an employee asks to review them.
import calls
import server/backend { Tx, User }
import ../share/reviewers { max_reviewers, Status }
import ./access
import ./facts
import ./profiles { Colleague }
import ./state { Nomination, State }
import ./counting

// This leaves out whether they've filled in their form, which would say whose ratings were pooled.
pub data Nominee { colleague: Colleague, status: Status }

// Someone who is full can still be nominated, since a place may come free.
pub data Candidate { colleague: Colleague, is_full: Bool }

pub data Choices {
  nominees: List<Nominee> = [],
  others: List<Candidate> = [],
  manager: Colleague? = none,
}

export query mine(user: User, db: State) -> Choices {
  year = access.latest_year(db) else return Choices {}
  nominated = access.own_nominations(db, user, year)
  manager_id = db.manager_of(user.id)
  Choices {
    nominees: nominated.map((id, status) => Nominee {
      colleague: profiles.colleague(db, id),
      status,
    }),
    others: access.employees(db)
      .filter(id => id != user.id and id != manager_id and not nominated.has(id))
      .map(id => Candidate {
        colleague: profiles.colleague(db, id),
        is_full: db.form_count(year, id) >= db.limit_of(year, id),
      }),
    manager: manager_id.map(id => profiles.colleague(db, id)),
  }
}

export mutation add(edit db: State, edit tx: Tx, year: Int, reviewer_id: Text) {
  claim succeeds
    == (facts.is_open(old db, year)
      and reviewer_id != tx.user_id
      and not facts.manages(old db, reviewer_id, tx.user_id)
      and facts.works_here(old db, reviewer_id)
      and (old db).nominations.row((year, tx.user_id, reviewer_id)) is none
      and facts.reviewer_count(old db, year, tx.user_id) < 10)
  claim if succeeds {
    db.nominations.row((year, tx.user_id, reviewer_id))?.status == :pending
  }

  claim if succeeds { facts.reviewer_count(db, year, tx.user_id) <= 10 }

  _ = access.open_review(db, year)
  access.check_may_nominate(db, tx.user_id, reviewer_id)
  if db.nominations.has((year, tx.user_id, reviewer_id)) {
    fail calls.invalid("You've already nominated them.")
  }

  if db.reviewer_count(year, tx.user_id) >= max_reviewers {
    fail calls.invalid("You can have up to {max_reviewers} reviewers.")
  }

  db.nominations.insert((year, tx.user_id, reviewer_id), Nomination {})
  proof counting.one_row_adds_one_at_most(old db, db, (year, tx.user_id, reviewer_id))
}

export mutation withdraw(edit db: State, edit tx: Tx, year: Int, reviewer_id: Text) {
  _ = access.open_review(db, year)
  saved = db.nominations.get((year, tx.user_id, reviewer_id)) else return
  if saved.status != :pending {
    fail calls.invalid("That name has already been {saved.status.name}, so you can't withdraw it.")
  }

  db.nominations.remove((year, tx.user_id, reviewer_id))
}
