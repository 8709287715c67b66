// How a report's figures and findings are written.
import locale
import ../../share/reviewers { min_raters }
import ../../src/pooling { Average, Comparison, Finding, Views }
import ../../src/reports { Report }

pub fn title_of(report: Report) -> Text {
  if report.is_own {
    "Your {report.year} report"
  } else {
    "{report.subject.name}'s {report.year} report"
  }
}

pub table finding_label(finding: Finding) -> Str {
  :blind_spot      => "Blind spot"
  :hidden_strength => "Hidden strength"
  :in_line         => "In line"
  :too_few_raters  => "Too few ratings"
  :not_self_rated  => "Not self-rated"
  :withheld        => "Withheld"
}

pub const mixed_label = "Mixed views"

fn points(tenths: Int) -> Text { "{tenths / 10}.{tenths % 10}" }

pub fn average_text(average: Average) -> Text {
  match average {
    :near_bottom => "Below 1.5"
    :about(tenths) => points(tenths)
    :near_top => "Above 4.5"
  }
}

// The least and the most that an average may be, in tenths.
pub fn bounds(average: Average) -> (Int, Int) {
  match average {
    :near_bottom => (10, 15)
    :about(tenths) => (tenths, tenths)
    :near_top => (45, 50)
  }
}

// How far the person's own rating is from their colleagues', if there are both.
pub fn gap_text(comparison: Comparison) -> Text? {
  own = 10 * try comparison.own
  (low, high) = bounds(try comparison.others?.average)
  over = if low == high { "" } else { "over " }
  if own > high { return "Self-rated {over}{points(own - high)} higher" }
  if own < low { return "Self-rated {over}{points(low - own)} lower" }
  if low == high { "No gap" } else { "Under 0.5 apart" }
}

pub fn skills_with(report: Report, finding: Finding) -> List<Text> {
  report.lines.filter(line => line.comparison.finding == finding).map(line => Text(line.skill.name))
}

pub fn skills_with_views(report: Report, views: Views) -> List<Text> {
  report.lines.filter(it => it.comparison.others?.views == views).map(it => Text(it.skill.name))
}

// Unless this is true, a count of blind spots would read as a clean result.
pub fn has_compared_skill(report: Report) -> Bool {
  report.lines.any(line => line.comparison.finding is :blind_spot | :hidden_strength | :in_line)
}

// For a report with no compared skill. A skill may have two reasons, though it has one finding.
pub fn why_nothing_to_compare(report: Report) -> Text {
  unrated = report.lines.filter(it => it.comparison.own is none).map(it => Text(it.skill.name))
  too_few = skills_with(report, :too_few_raters)
  withheld = skills_with(report, :withheld)

  var reasons = List<Text>()
  if unrated.size == report.lines.size {
    reasons.push("There's no self-rating")
  } else if not unrated.is_empty() {
    reasons.push("There's no self-rating for {locale.list(unrated)}")
  }

  if too_few.size == report.lines.size {
    reasons.push("No skill was rated by {min_raters} colleagues")
  } else if not too_few.is_empty() {
    reasons.push("Fewer than {min_raters} colleagues rated {locale.list(too_few)}")
  }

  if not withheld.is_empty() {
    reasons.push("The average is withheld for {locale.list(withheld)}")
  }

  if reasons is [only] { return "{only}, so there's nothing to compare." }
  "{reasons.join(". ")}. So there's nothing to compare."
}

// Skills are matched by name, since the list may differ from year to year.
pub fn earlier_text(earlier: Report?, skill_name: Str) -> Text? {
  report = try earlier
  line = try report.lines.first_where(it => it.skill.name == skill_name)
  "{average_text(try line.comparison.others?.average)} in {report.year}"
}
