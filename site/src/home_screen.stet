// The first screen, which has the user's own part in the latest review.
import ../../src/account
import ../../src/forms
import ../../src/nominations
import ../../src/reports { Report }
import ../../src/reviews
import ./forms_panel { FormsPanel }
import ./layout { Shell }
import ./parts { Stages }
import ./report_summary { Summary }
import ./reviewers_panel { ReviewersPanel }

view HomeScreen() at "/" in Shell {
  live latest = await Server.reviews.latest()
  live choices = await Server.nominations.mine()
  live assignments = await Server.forms.mine()
  live own_reports = await Server.reports.mine()
  live is_organizer = await Server.account.is_staff()

  if @latest is some(review) {
    <hgroup>
      <h1>"Your {review.year} review"</h1>
      <p>
        "A blind spot is where you rate yourself more than {review.plan.threshold.label} above your colleagues' average."
      </p>
    </hgroup>
    <Stages review={review}/>
    if review.stage != :closed {
      <div class="columns panels">
        // Whichever is the work of this stage comes first.
        if review.stage == :rating { <FormsPanel review={review} assignments={@assignments}/> }
        <ReviewersPanel year={review.year} choices={@choices}/>
        if review.stage == :nominating { <FormsPanel review={review} assignments={@assignments}/> }
      </div>
    } else if @own_reports.first() is some(report) {
      <ReportIsReady report={report}/>
    }
  } else {
    <h1>"No review has started yet"</h1>
    <div class="empty">
      <p>"When one does, you'll choose your reviewers and fill in your forms here."</p>
      if @is_organizer {
        <div class="row">
          <a class="button" href="/people">"Invite your colleagues"</a>
          <a class="button primary" href="/manage">"Plan the first review"</a>
        </div>
      }
    </div>
  }
}

view ReportIsReady(report: Report) {
  <section class="card stack">
    <h2>"Your report is ready"</h2>
    <Summary report={report}/>
    <div>
      <a class="button primary" href="/reports/{report.year}/{report.subject.id}">
        "Read your report"
      </a>
    </div>
  </section>
}
