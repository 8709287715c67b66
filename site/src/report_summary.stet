// A report's counts, or why it has none. Home shows this too.
import locale
import ../../src/pooling { Finding }
import ../../src/reports { Report }
import ./report_words { has_compared_skill, skills_with, why_nothing_to_compare }

pub view Summary(report: Report) {
  live withheld = skills_with(report, :withheld)

  if not @withheld.is_empty() {
    <p class="alert warning">
      "Your copy leaves out {locale.list(@withheld)}. You know your own rating, so an average that high or low could show you what the others gave."
    </p>
  }
  if has_compared_skill(report) {
    <dl class="stats summary">
      <Tally label="Blind spots" finding={:blind_spot} report={report}/>
      <Tally label="Hidden strengths" finding={:hidden_strength} report={report}/>
      <Tally label="In line" finding={:in_line} report={report}/>
    </dl>
  } else {
    <p class="alert warning">{why_nothing_to_compare(report)}</p>
  }
}

view Tally(label: Str, finding: Finding, report: Report) {
  live skills = skills_with(report, finding)

  <div class={finding.name}>
    <dt>{label}</dt>
    <dd>"{@skills.size}"</dd>
    <dd>{locale.list(@skills)}</dd>
  </div>
}
