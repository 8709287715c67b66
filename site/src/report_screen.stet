// One report.
import icons { Icon }
import locale
import widgets/tabs
import ../../share/reviewers { min_raters, mixed_spread }
import ../../src/reports { Report }
import ../../src/sharing { Sharing }
import ./chart { Chart }
import ./layout { Shell }
import ./report_summary { Summary }
import ./report_table { ReportTable }
import ./report_words { mixed_label, skills_with_views, title_of }

table Display | label: Str {
  chart       | "Chart"
  figures     | "Table"
}

view ReportScreen(
  year: Int,
  subject_id: Text,
  edit display: Display = :chart,
) at "/reports/{year}/{subject_id}" in Shell {
  live report = await Server.reports.one(year, subject_id)
  live own = await Server.reports.mine()
  live shared = await Server.sharing.status(year)
  live earlier = @own.first_where(it => it.subject.id == subject_id and it.year < year)

  <title>"{year} report"</title>
  <header>
    <hgroup>
      <h1>{title_of(@report)}</h1>
      if not @report.is_own {
        <p class="screen-only">"They chose to share this with you."</p>
      } else if @shared is some(choice) and choice.is_shared {
        <p class="screen-only">"You and {choice.manager.name} can see this."</p>
      } else {
        <p class="screen-only">"Only you can see this."</p>
      }
    </hgroup>
    <div class="row screen-only">
      <button class="ghost" on.click={Window.print()}><Icon name={icons.printer}/>"Print"</button>
      if @report.is_own and @shared is some(choice) { <ShareButton year={year} choice={choice}/> }
    </div>
  </header>
  if @report.is_own {
    <p class="alert">
      <Icon name={icons.lock}/>
      "Don't show this report to your reviewers, since they might work out each other's ratings."
    </p>
  }
  <Summary report={@report}/>
  <tabs.Tabs
    id="display"
    class="screen-only"
    aria-label="Display"
    items={Display.all}
    selected={@display}
    on.select={@display = value}
  >
    view label(tab) { {tab.label} }
  </tabs.Tabs>
  <tabs.Panel id="display">
    match @display {
      :chart => <Chart report={@report} earlier={@earlier}/>
      :figures => <ReportTable report={@report}/>
    }
  </tabs.Panel>
  <AboutViews report={@report}/>
  <HowToRead threshold={@report.threshold.label}/>
}

view ShareButton(year: Int, choice: Sharing) {
  if choice.is_shared {
    <button on.click={await Server.sharing.stop(year)}>"Stop sharing"</button>
  } else {
    <button on.click={await Server.sharing.start(year, choice.manager.id)}>
      "Share with {choice.manager.name}"
    </button>
  }
  if choice.was_reviewer {
    <small class="share-note">
      "{choice.manager.name} was one of your reviewers, so their copy may leave skills out. Read theirs together, and not yours."
    </small>
  }
}

view AboutViews(report: Report) {
  live untold = skills_with_views(report, :untold)

  if not skills_with_views(report, :mixed).is_empty() {
    <p class="how-to-read">
      <b>"{mixed_label} "</b>
      "means that colleagues' highest and lowest ratings for a skill are {mixed_spread} or more points apart. It may depend on who is there, so think about where, and with whom, that skill shows."
    </p>
  }
  if not @untold.is_empty() {
    <p class="how-to-read">
      "Your copy doesn't say whether colleagues were divided on {locale.list(@untold)}. You know your own rating, so with some averages that could show you what the others gave."
    </p>
  }
}

view HowToRead(threshold: Str) {
  <div class="columns how-to-read">
    <p>
      <b>"A blind spot "</b>
      "is a skill that at least {min_raters} colleagues rated, where the self-rating is more than {threshold} above their average."
    </p>
    <p>
      <b>"A hidden strength "</b>
      "is the other way round: colleagues see more of it than the self-rating says. Either one is a good place to start a conversation."
    </p>
    <p>
      <b>"No reviewer's ratings are shown. "</b>
      "It takes {min_raters} colleagues to make an average, and one at either end of the scale is given as a range."
    </p>
  </div>
}
