// Where a manager decides on their team's nominations, with each reviewer's load in view.
import calls { Seen }
import widgets/tabs
import ../../share/reviewers { min_raters }
import ../../src/approvals { ListedRequest, Slate }
import ../../src/progress
import ../../src/reviews
import ./layout { Shell }
import ./parts { LoadMeter, StatusBadge, Who }
import ./progress_table { ProgressTable }

table Section | label: Str {
  names       | "Reviewers"
  progress    | "Progress and limits"
}

view TeamScreen(edit section: Section = :names) at "/team" in Shell {
  live latest = await Server.reviews.latest()
  live slates = await Server.approvals.slates()
  live people = await Server.progress.team()

  <title>"Your team"</title>
  <hgroup>
    <h1>"Your team"</h1>
    <p>
      "Each name that you approve is one more form for that reviewer, whichever team they're in."
    </p>
  </hgroup>
  if @latest is some(review) and not @slates.is_empty() {
    <tabs.Tabs
      id="team"
      aria-label="Section"
      items={Section.all}
      selected={@section}
      on.select={@section = value}
    >
      view label(tab) { {tab.label} }
    </tabs.Tabs>
    <tabs.Panel id="team" class="stack">
      if @section == :progress {
        <ProgressTable review={review} people={@people}/>
      } else {
        for slate in @slates.sorted_by(it => it.subject.name) key slate.subject.id {
          <SlateCard slate={slate}/>
        }
      }
    </tabs.Panel>
  } else {
    <p class="empty">"While a review is open, you'll approve your team's reviewers here."</p>
  }
}

fn has_room(listed: ListedRequest) -> Bool { listed.load.forms < listed.load.limit }

view SlateCard(slate: Slate) {
  live subject = slate.subject
  live approved = slate.requests.count(it => it.request.status == :approved)
  live fitting = slate.requests.filter(
    it => it.request.status == :pending and has_room(it) and not it.is_manager
  )

  <article class="card slate" aria-label="Reviewers for {@subject.name}">
    <div class="stack">
      <Who name={@subject.name} detail={@subject.job_title}/>
      if @approved < min_raters {
        <span class="status warning">
          "{@approved} approved, needs {min_raters - @approved} more"
        </span>
      } else {
        <span class="status success">"{@approved} approved"</span>
      }
      if @fitting.size > 1 {
        <button
          class="small"
          aria-label="Approve {@fitting.size} with room for {@subject.name}"
          on.click={
            for request in @fitting.map(it => it.request) {
              // allow(unchecked-edit): This is for whoever has room now, and can be undone.
              await Server.approvals.decide(Seen.of(request), :approved)
            }
          }
        >
          "Approve {@fitting.size} with room"
        </button>
      }
    </div>
    if slate.requests.is_empty() {
      <p class="muted">"They haven't nominated anyone yet."</p>
    } else {
      <ul class="list">
        for listed in slate.requests.sorted_by(it => it.reviewer.name) key listed.reviewer.id {
          <RequestRow listed={listed} subject_name={@subject.name}/>
        }
      </ul>
    }
  </article>
}

view RequestRow(listed: ListedRequest, subject_name: Str) {
  live decision = calls.deciding_on(listed.request)
  live pair = "{listed.reviewer.name} for {subject_name}"
  live status = listed.request.status
  live detail: Text = if listed.is_manager and @status != :approved {
    "You can't review your own team"
  } else {
    listed.reviewer.job_title
  }

  <li tabindex="-1">
    <Who name={listed.reviewer.name} detail={@detail}/>
    <LoadMeter load={listed.load}/>
    <span class="row decision">
      if @status == :pending or (listed.is_manager and @status == :approved) {
        <button
          class="ghost small"
          aria-label="Decline {@pair}"
          on.click={await Server.approvals.decide(@decision.seen, :declined)}
        >
          "Decline"
        </button>
      }
      if listed.is_manager {
        <StatusBadge status={@status}/>
      } else if @status == :pending {
        <button
          class="small"
          aria-label="Approve {@pair}"
          disabled={not has_room(listed)}
          on.click={await Server.approvals.decide(@decision.seen, :approved)}
        >
          if has_room(listed) { "Approve" } else { "At limit" }
        </button>
      } else {
        <button
          class="ghost small"
          aria-label="Undo {@pair}"
          on.click={await Server.approvals.decide(@decision.seen, :pending)}
        >
          "Undo"
        </button>
        <StatusBadge status={@status}/>
      }
    </span>
  </li>
}
