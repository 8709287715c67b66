// What the saved rows mean, for claims to be written in. These read the rows alone, and use none of
// the indexes or helpers that the server does, so that a slip in one of those can't change a claim.
import server/private_rows { Private }
import ../share/scale { Rating }
import ./state { Pairing, Sheet, State }

// ## People

// A manager who has left manages nobody.
pub spec fn manages(db: State, manager_id: Text, id: Text) -> Bool {
  db.profiles.row(id)?.manager_id == manager_id and db.profiles.row(manager_id)?.has_left != true
}

// ## Ratings

pub spec fn ratings_in(stored: Private<Sheet>) -> [Rating] {
  stored.read(private_rows.read_as(stored.owner))?.ratings else []
}

// ## Reports

pub spec fn may_read_report(db: State, reader_id: Text, year: Int, subject_id: Text) -> Bool {
  is_shared = db.shares.row((year, subject_id)) == reader_id and manages(db, reader_id, subject_id)
  db.reviews.row(year)?.stage == :closed and (reader_id == subject_id or is_shared)
}
