// What a staff list would do, or what's wrong with it.
import fields
import extra/data_table { DataTable }
import ../../src/import_problems { Problem }
import ../../src/imports { Difference, PreviewLine, Proposal }
import ../../src/roster { Effect }
import ./parts { Who }

table label_of(effect: Effect) -> Str {
  :disabled => "Disabled"
  :invited  => "Invited"
  :changed  => "Changed"
  :enabled  => "Enabled"
  :kept     => "Kept"
}

// What the columns are sorted and searched by. Those to be disabled sort first.
data Row { id: Text, name: Text, email: Text, effect: Effect, details: Text }

Row is fields.Fields

fn Row.new(line: PreviewLine) -> Row {
  Row {
    id: "{line.effect.name} {line.email}",
    name: line.name,
    email: line.email,
    effect: line.effect,
    details: line.differences.map(it => "{it.label} {it.was} {it.now}").join(" "),
  }
}

pub view ProposalView(proposal: Proposal) {
  live counts = proposal.counts
  live by_id = Map.of(proposal.lines, line => (Row(line).id, line))
  live effects =
    Effect.all.map(it => data_table.FilterOption { value: it.name, label: label_of(it) })
  live columns = [
    data_table.column("name", "Name", also_shows: ["email"]),
    data_table.column("effect", "Would be", options: @effects),
    data_table.column("details", "Details", sortable: false, cell_class: "wrap"),
  ]
  live table = data_table.table(
    proposal.lines.map(line => Row(line)),
    row => row.id,
    @columns,
    default_sort: "effect,name",
  )

  <dl class="stats">
    <Count label="Invited" count={@counts.invited}/>
    <Count label="Changed" count={@counts.changed}/>
    <Count label="Enabled" count={@counts.enabled}/>
    <Count label="Disabled" count={@counts.disabled} class.danger={@counts.disabled > 0}/>
    <Count label="Kept" count={@counts.kept}/>
    <Count label="Unchanged" count={@counts.unchanged}/>
  </dl>
  if @counts.disabled > 0 {
    <p class="alert danger">
      "{@counts.disabled.with_noun("person isn't", "people aren't")} on the list, and would be disabled and signed out."
    </p>
  }
  if @counts.declined is some(count) {
    <p>
      "As of now, {count.with_noun("waiting or approved name", "waiting or approved names")} in the open review would be declined."
    </p>
  }
  if proposal.lines.is_empty() {
    <p class="empty">"This list would change nothing."</p>
  } else {
    <DataTable table={@table} label="Preview">
      view cell(row, field) {
        line = @by_id.get(row.id) else return
        match field {
          "name" => <Who name={row.name} detail={row.email}/>
          "effect" => <span class="badge" class.danger={row.effect == :disabled}>
            {label_of(row.effect)}
          </span>
          else => <Details line={line}/>
        }
      }
    </DataTable>
  }
}

view Count(label: Str, count: Int, ...dd) {
  <div><dt>{label}</dt><dd ...>{count.with_commas()}</dd></div>
}

view Details(line: PreviewLine) {
  match line.effect {
    :disabled => "Not on the list."
    :enabled => "Back on the list."
    :kept => "You may not disable or enable this account."
    :invited | :changed => <div>
      for difference in line.differences key difference.label {
        <div>
          <span class="muted">"{difference.label}: "</span>
          if line.effect == :changed { <Value text={difference.was}/>" → " }
          <Value text={difference.now}/>
        </div>
      }
    </div>
  }
}

view Value(text: Str) {
  if text.is_empty() { <i>"none"</i> } else { {text} }
}

data ProblemRow { row: Int, message: Text }

ProblemRow is fields.Fields

pub view ProblemTable(problems: [Problem]) {
  live columns = [
    data_table.column("row", "Row"),
    data_table.column("message", "Problem", cell_class: "wrap"),
  ]
  live table = data_table.table(
    problems.map(it => ProblemRow { row: it.row, message: it.message }),
    it => "{it.row} {it.message}",
    @columns,
    default_sort: "row",
  )

  <p class="alert danger" role="alert">
    "This list has {problems.size.with_noun("problem", "problems")}, so it can't be applied. Mend it in your spreadsheet, and choose it again."
  </p>
  <DataTable table={@table} label="Problems" cards={false}/>
}
