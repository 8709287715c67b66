// The user's own reports, and those that are shared with them.
import ../../src/reports { Report }
import ./layout { Shell }
import ./report_words { has_compared_skill, skills_with, title_of }

view ReportListScreen() at "/reports" in Shell {
  live own = await Server.reports.mine()
  live shared = await Server.reports.shared_with_me()

  <title>"Reports"</title>
  <h1>"Your reports"</h1>
  if @own.is_empty() {
    <p class="empty">"Your first report will be here once a review has closed."</p>
  }
  <ul class="list">
    for report in @own key report.year {
      <ReportRow report={report}/>
    }
  </ul>
  if not @shared.is_empty() {
    <h2>"Shared with you"</h2>
    <ul class="list">
      for report in @shared key (report.year, report.subject.id) { <ReportRow report={report}/> }
    </ul>
  }
}

view ReportRow(report: Report) {
  live blind_spots = skills_with(report, :blind_spot).size
  live strengths = skills_with(report, :hidden_strength).size
  live withheld = skills_with(report, :withheld).size

  <li>
    <div>
      <a href="/reports/{report.year}/{report.subject.id}">{title_of(report)}</a>
      <small>
        if has_compared_skill(report) {
          "{@blind_spots.with_noun("blind spot", "blind spots")}, "
          "{@strengths.with_noun("hidden strength", "hidden strengths")}"
        } else {
          "Nothing to compare"
        }
        if @withheld > 0 { ", {@withheld.with_noun("skill", "skills")} withheld" }
      </small>
    </div>
  </li>
}
