// Shows a survey to the voicer.
import unicode
import ./decimals { signed }
import ./keys
import ./survey { Figure, Finding, Measure, Survey }

pub fn text(found: Survey) -> Text {
  """
    {pipe_table(found)}
    Rank's pitch: {pitch(found)} cents
    Scatter: {scatter(found)} cents
    To look at: {keys.ranges(found.to_look_at())}

    """
}

pub fn text_since(earlier: Survey, found: Survey) -> Text {
  progress = found.since(earlier)
  """
    {pipe_table(found)}
    Rank's pitch: {pitch(earlier)} cents, then {pitch(found)}
    Scatter: {scatter(earlier)} cents, then {scatter(found)}
    To look at: {keys.ranges(found.to_look_at())}
    New: {keys.ranges(progress.new)}
    Mended: {keys.ranges(progress.mended)}
    Not checked: {keys.ranges(progress.not_checked)}

    """
}

fn pipe_table(found: Survey) -> Text {
  var rows: List<List<Text>> = [["Key", "Cents", "Level", "Brightness", "Remarks"]]
  for line in found.lines {
    cells = Measure.all.map(measure => cell(line.finding.figure(measure), measure))
    rows.push([keys.name(line.key)] + cells + [remarks(line.finding)])
  }

  unicode.format_table(rows, [:left, :right, :right, :right])
}

fn cell(figure: Figure?, measure: Measure) -> Text {
  shown = signed_tenths(figure?.tenths else return "-")
  if measure is :brightness { shown.trim_suffix(".0") } else { shown }
}

fn remarks(finding: Finding) -> Text {
  var notes = List<Text>()
  for measure in Measure.all {
    if finding.remark(measure) is some(remark) { notes.push(remark) }
  }

  match finding {
    :missing => notes.push("missing")
    :off_pitch(how) => notes.push(how)
    :counts(figures) => if figures.is_take_lost { notes.push("take lost or changed") }
  }

  notes.join("; ")
}

fn signed_tenths(tenths: Int) -> Text { signed(F64(tenths) / 10.0) }

fn pitch(found: Survey) -> Text { signed_tenths(found.pitch_tenths) }

fn scatter(found: Survey) -> Text { (F64(found.scatter_tenths) / 10.0).to_fixed(1) }
