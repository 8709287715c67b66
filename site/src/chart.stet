// A report's chart. Each skill has a track from 1 to 5, with a mark for each of the two views.
import ../../share/reviewers { min_raters }
import ../../share/scale { Rating }
import ../../src/pooling { Comparison }
import ../../src/reports { Line, Report }
import ./report_words { average_text, bounds, earlier_text, finding_label, gap_text, mixed_label }

// How far along a track a rating is, as a percentage.
fn along(tenths: Int) -> F64 { F64(tenths - 10) * 2.5 }

pub view Chart(report: Report, earlier: Report?) {
  <div class="chart">
    <div class="chart-row heading">
      <div class="row legend">
        <span><i class="ring"></i>"Self"</span>
        <span><i class="dot"></i>"Colleagues"</span>
      </div>
      <div class="axis" aria-hidden="true">
        for rating in Rating.all {
          score = rating.score else continue
          <span style.left="{along(10 * score)}%"><b>"{score}"</b>{rating.label}</span>
        }
      </div>
    </div>
    for line in report.lines key line.skill.id {
      <ChartRow line={line} earlier={earlier_text(earlier, line.skill.name)}/>
    }
  </div>
}

view ChartRow(line: Line, earlier: Text?) {
  live comparison = line.comparison

  <div class="chart-row {@comparison.finding.name}">
    <div class="skill">
      <b>{line.skill.name}</b>
      if not line.skill.description.is_blank() { <p>{line.skill.description}</p> }
      <small>
        if @comparison.others is some(others) {
          "{others.raters} colleagues"
        } else if @comparison.finding == :withheld {
          "You rated this too"
        } else {
          "Fewer than {min_raters} colleagues"
        }
        if earlier is some(text) { " · {text}" }
      </small>
    </div>
    <Track comparison={@comparison}/>
    <div class="verdict">
      <span class="badge">{finding_label(@comparison.finding)}</span>
      if gap_text(@comparison) is some(text) { <small>{text}</small> }
    </div>
  </div>
}

view Track(comparison: Comparison) {
  <div class="track" class.mixed={comparison.others?.views == :mixed}>
    if comparison.others is some(others) {
      (low, high) = bounds(others.average)
      middle = (along(low) + along(high)) / 2.0
      if comparison.own is some(own) {
        own_at = along(10 * own)
        <i
          class="gap"
          style.left="{min(middle, own_at)}%"
          style.width="{(middle - own_at).abs()}%"
        ></i>
      }
      <span class="mark dot" style.left="{middle}%" style.width="{along(high) - along(low)}%">
        <span class="sr-only">"Colleagues: "</span>
        <b>{average_text(others.average)}</b>
        if others.views == :mixed { <span class="note">{mixed_label}</span> }
      </span>
    }
    if comparison.own is some(own) {
      <span class="mark ring" style.left="{along(10 * own)}%">
        <span class="sr-only">"Self: "</span>
        <b>"{own}"</b>
      </span>
    }
  </div>
}
