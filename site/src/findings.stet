// What the judge has found out about the layout that's in the builder.
import worker
import ./rules/layout { Layout }
import ./rules/ruling { Inspection, Report, inspect }
import ./travel

var latest: Report? = none

// It's none while he's thinking. A report names its layout, so an earlier one can't pass for this.
pub live report: Report? = if @latest?.layout == travel.draft { @latest } else { none }

pub live par: Int? = @report?.ruling.par()

task follow_draft {
  restart on travel.draft

  layout = travel.draft else return
  found = await worker.run(() => inspect(layout))
  @latest = found else await inspect_between_edits(layout)
}

// With no worker, `background.run` would do all of this at once, and an edit would have to wait.
fn inspect_between_edits(layout: Layout) -> Report {
  var inspection = Inspection(layout)
  loop {
    await sleep(1ms)
    if inspection.advance() is some(report) { return report }
  }
}
