// The list of reports, and one report.
import icons { Icon }
import locale
import widgets/tabs
import widgets/tooltips
import ../../share/reviewers { min_raters }
import ../../src/reports { Report }
import ./chart { Chart }
import ./layout { Shell }
import ./report_table { ReportTable }
import ./report_words { skills_with }
import ../../src/pooling

view ReportsScreen() at "/reports" in Shell {
  live own = await Server.reports.mine()

  <title>"Reports"</title>
  <h1>"Your reports"</h1>
  if @own.is_empty() {
    <p class="empty">"Your first report will be here once a review has closed."</p>
  }
  <ul class="list">
    for report in @own key report.year {
      <ReportRow report={report} title="Your {report.year} report"/>
    }
  </ul>
}

view ReportRow(report: Report, title: Str) {
  live blind_spots = skills_with(report, :blind_spot).size
  live strengths = skills_with(report, :hidden_strength).size

  <li>
    <div>
      <a href="/reports/{report.year}/{report.subject.id}">{title}</a>
      <small>
        "{@blind_spots.with_noun("blind spot", "blind spots")}, "
        "{@strengths.with_noun("hidden strength", "hidden strengths")}"
      </small>
    </div>
  </li>
}

table Display | label: Str {
  chart       | "Chart"
  figures     | "Table"
}

view ReportScreen(
  year: Int,
  subject_id: Text,
  edit display: Display = :chart,
) at "/reports/{year}/{subject_id}" in Shell {
  live report = await Server.reports.one(year, subject_id)
  live own = await Server.reports.mine()
  live earlier = @own.first_where(it => it.subject.id == subject_id and it.year < year)

  <title>"{year} report"</title>
  <header>
    <hgroup>
      <h1>"Your {year} report"</h1>
      <p>"How you see your work, beside how your colleagues do."</p>
    </hgroup>
    <div class="row screen-only">
      <button class="ghost" on.click={Window.print()}><Icon name={icons.printer}/>"Print"</button>
    </div>
  </header>
  <Summary report={@report}/>
  <tabs.Tabs
    id="display"
    class="screen-only"
    aria-label="Display"
    items={Display.all}
    selected={@display}
    on.select={@display = value}
  >
    view label(tab) { {tab.label} }
  </tabs.Tabs>
  <tabs.Panel id="display">
    match @display {
      :chart => <Chart report={@report} earlier={@earlier}/>
      :figures => <ReportTable report={@report}/>
    }
  </tabs.Panel>
  <HowToRead threshold={@report.threshold.label}/>
  <tooltips.Tooltips/>
}

view HowToRead(threshold: Str) {
  <div class="columns how-to-read">
    <p>
      <b>"A blind spot "</b>
      "is a skill that at least {min_raters} colleagues rated, where the self-rating is more than {threshold} above their average."
    </p>
    <p>
      <b>"A hidden strength "</b>
      "is the other way round: colleagues see more of it than the self-rating says. Either one is a good place to start a conversation."
    </p>
    <p>
      <b>"Nobody's ratings are shown. "</b>
      "It takes {min_raters} colleagues to make an average, and one at either end of the scale is given as a range."
    </p>
  </div>
}

pub view Summary(report: Report) {
  if report.lines.all(line => line.comparison.others is none) {
    <p class="alert warning">
      "No skill was rated by {min_raters} colleagues, so there's nothing to compare."
    </p>
  } else {
    <dl class="stats summary">
      <Tally label="Blind spots" finding={:blind_spot} report={report}/>
      <Tally label="Hidden strengths" finding={:hidden_strength} report={report}/>
      <Tally label="In line" finding={:in_line} report={report}/>
    </dl>
  }
}

view Tally(label: Str, finding: pooling.Finding, report: Report) {
  live skills = skills_with(report, finding)

  <div class={finding.name}>
    <dt>{label}</dt>
    <dd>"{@skills.size}"</dd>
    <dd>{locale.list(@skills)}</dd>
  </div>
}
