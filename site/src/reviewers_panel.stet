// Where an employee nominates their reviewers, and sees what became of each name.
import icons { Icon }
import locale
import text_search
import widgets/combobox
import ../../share/reviewers { max_reviewers, min_raters }
import ../../src/nominations { Candidate, Choices, Nominee }
import ./parts { StatusBadge, Who }

pub view ReviewersPanel(year: Int, choices: Choices) {
  live chosen = choices.nominees.count(nominee => nominee.status != :declined)
  live approved = choices.nominees.count(nominee => nominee.status == :approved)

  <section class="card stack" id="reviewers">
    <hgroup>
      <h2>"Your reviewers"</h2>
      <p>"{@approved} approved, {@chosen - @approved} waiting"</p>
    </hgroup>
    if @chosen < max_reviewers {
      if choices.manager is some(manager) {
        <small class="muted">
          "You can't nominate your manager, {manager.name}. If they rated you, they could work out the others' ratings when you talk your report over."
        </small>
      }
      <div>
        <Picker
          candidates={choices.others}
          on.pick={await Server.nominations.add(year, value.colleague.id)}
        />
      </div>
    } else {
      <p class="muted">"That's as many as you can have."</p>
    }
    if @chosen < min_raters {
      <p class="alert warning">
        "Nominate at least {min_raters - @chosen} more. A skill needs {min_raters} ratings to show in your report, and people may skip some."
      </p>
    }
    <ul class="list" tabindex="-1">
      for nominee in choices.nominees.sorted_by(it => it.colleague.name) key nominee.colleague.id {
        <NomineeRow year={year} nominee={nominee}/>
      }
    </ul>
    <small class="muted">
      if choices.manager is some(manager) {
        "{manager.name} approves these names."
      } else {
        "You have no manager, so an organizer other than you approves these names."
      }
    </small>
  </section>
}

fn matching(candidates: [Candidate], search: Str) -> List<Candidate> {
  var found = candidates.filter(
    it => text_search.contains("{it.colleague.name} {it.colleague.job_title}", search)
  )
  locale.sort_by(edit found, it => it.colleague.name)
  found.truncate(50)
  found
}

view Picker(candidates: [Candidate], on.pick: Candidate) {
  var search = ""

  <combobox.Combobox
    aria-label="Nominate a colleague"
    placeholder="Nominate a colleague…"
    mode={:auto_highlight}
    text={@search}
    options={matching(candidates, @search)}
    no_options="Nobody else matches."
    on.input={@search = value}
    on.pick={
      @search = ""
      on.pick(value)
    }
  >
    view row(candidate) {
      <Who name={candidate.colleague.name} detail={candidate.colleague.job_title}/>
      if candidate.is_full { <span class="badge end">"At their limit"</span> }
    }
  </combobox.Combobox>
}

view NomineeRow(year: Int, nominee: Nominee) {
  live colleague = nominee.colleague

  <li>
    <Who name={@colleague.name} detail={@colleague.job_title}/>
    if nominee.status == :pending {
      <button
        class="ghost icon small"
        aria-label="Withdraw {@colleague.name}"
        on.click={await Server.nominations.withdraw(year, @colleague.id)}
      >
        <Icon name={icons.x}/>
      </button>
    }
    <StatusBadge status={nominee.status}/>
  </li>
}
