// How far each person has got, for their manager or an organizer, who can change limits here.
import editing { Draft }
import fields
import icons { Icon }
import extra/data_table { DataTable }
import widgets/dialog
import ../../share/reviewers { min_raters }
import ../../src/limits
import ../../src/progress { Progress }
import ../../src/reviews { Review }
import ./layout { Field }
import ./parts { LoadMeter, Who }

// What the columns are sorted and searched by.
data Row {
  id: Text,
  name: Text,
  manager: Text,
  approved: Int,
  answered: Int,
  own_form: Text,
  left: Int,
  forms: Int,
}

Row is fields.Fields

fn Row.new(shown: Progress) -> Row {
  Row {
    id: shown.person.id,
    name: shown.person.name,
    manager: shown.manager_name else "No manager",
    approved: shown.approved,
    answered: shown.answered,
    own_form: if shown.has_own_form { "Filled in" } else { "Not filled in" },
    left: shown.due - shown.done,
    forms: shown.load.forms,
  }
}

pub view ProgressTable(review: Review, people: [Progress]) {
  live by_id = Map.of(people, it => (it.person.id, it))
  live columns = [
    data_table.column("name", "Name"),
    data_table.column("manager", "Manager", filter: true),
    data_table.column("approved", "Reviewers"),
    data_table.column("answered", "Rated by"),
    data_table.column("own_form", "Own form", filter: true, searchable: false),
    data_table.column("left", "Left to fill in"),
    data_table.column("forms", "Load"),
    data_table.actions_column("Limit"),
  ].filter(it => it.field != "own_form" or review.stage == :rating)
  live table =
    data_table.table(people.map(it => Row(it)), row => row.id, @columns, default_sort: "name")
  var edited_id: Text? = none

  <DataTable table={@table} label="Progress">
    view cell(row, field) {
      shown = @by_id.get(row.id) else return
      match field {
        "name" => <Who name={row.name} detail={shown.person.job_title}/>
        "approved" => <Reviewers shown={shown}/>
        "own_form" => <span class.warning={not shown.has_own_form}>{row.own_form}</span>
        "left" => if row.left == 0 {
          <span class="badge success">"Done"</span>
        } else {
          "{row.left} of {shown.due}"
        }
        "forms" => <LoadMeter load={shown.load}/>
        "actions" => <button
          class="ghost icon"
          aria-label="Change {row.name}'s limit"
          data-tip="Change their limit"
          on.click={@edited_id = row.id}
        >
          <Icon name={icons.pencil}/>
        </button>
        else => "{@table.cell_text(row, field)}"
      }
    }
  </DataTable>
  if @edited_id is some(id) and @by_id.get(id) is some(shown) {
    <LimitDialog year={review.year} shown={shown} on.close={@edited_id = none}/>
  }
}

view Reviewers(shown: Progress) {
  <span class.warning={shown.approved < min_raters}>
    "{shown.approved} approved"
    if shown.pending > 0 { ", {shown.pending} waiting" }
  </span>
}

view LimitDialog(year: Int, shown: Progress, on.close) {
  var draft = Draft.of(shown.load.limit)

  <dialog.Dialog aria-label="Limit on forms" on.close={on.close()}>
    <form
      edits={edit @draft}
      key={shown.person.id}
      on.submit={
        await Server.limits.set(year, shown.person.id, form)
        on.close()
      }
    >
      <h2>"{shown.person.name}'s limit"</h2>
      <p class="muted">
        "They have {shown.load.forms.with_noun("form", "forms")} so far, besides their own."
      </p>
      <Field label="Most forms in this review" type="number" value={edit @draft} required/>
      <footer>
        <button type="button" on.click={on.close()}>"Cancel"</button>
        <button class="primary">"Save"</button>
      </footer>
    </form>
  </dialog.Dialog>
}
