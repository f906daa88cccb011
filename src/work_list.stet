// Shows a survey to the voicer.
import unicode
import ./keys
import ./preview { key_ranges, signed }
import ./survey { Figure, Finding, Measure, Survey }

pub fn text(found: Survey) -> Text {
  """
    {pipe_table(found)}
    Rank's pitch: {signed_tenths(found.pitch_tenths)} cents
    Scatter: {scatter(found)} cents
    To look at: {key_ranges(found.to_look_at())}

    """
}

fn pipe_table(found: Survey) -> Text {
  var rows: List<List<Text>> = [["Key", "Cents", "Level", "Brightness", "Remarks"]]
  for line in found.lines {
    cells = Measure.all.map(measure => cell(line.finding.figure(measure), measure))
    rows.push([keys.name(line.key)] + cells + [remarks(line.finding)])
  }

  unicode.format_table(rows, [:left, :right, :right, :right])
}

fn cell(figure: Figure?, measure: Measure) -> Text {
  shown = signed_tenths(figure?.tenths else return "-")
  if measure is :brightness { shown.trim_suffix(".0") } else { shown }
}

fn remarks(finding: Finding) -> Text {
  var notes = List<Text>()
  for measure in Measure.all {
    if finding.figure(measure) is some(figure) and figure.stands_out {
      notes.push(if figure.tenths > 0 { measure.above } else { measure.below })
    }
  }

  match finding {
    :missing => notes.push("missing")
    :off_pitch(how) => notes.push(how)
    :counts(figures) => if figures.is_take_lost { notes.push("take lost or changed") }
  }

  notes.join("; ")
}

fn signed_tenths(tenths: Int) -> Text { signed(F64(tenths) / 10.0) }

fn scatter(found: Survey) -> Text { (F64(found.scatter_tenths) / 10.0).to_fixed(1) }
