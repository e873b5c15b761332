// A race's returns, by district and ballot type.
import fields
import icons { Icon }
import extra/data_table
import ../desk
import ../desk/session
import ../rules/batch { BallotType, Batch, Report }
import ../rules/votes { Party, Share, whole }
import ./words { batch_name, party_class, percent }

// `batches` has the district's batch for each ballot type, in order.
data DistrictRow { district: Text, batches: List<Size> }
DistrictRow is fields.Fields

fn district_rows(batches: [Batch]) -> List<DistrictRow> {
  var by_district = Map<Text, List<Size>>()
  for id, batch in batches { by_district.get_or_insert(batch.district, []).push(id) }
  by_district.map((district, ids) => DistrictRow { district, batches: ids })
}

fn columns() -> List<data_table.Column> {
  [data_table.column("district", "District", sortable: false)]
    + BallotType.all.map(kind => data_table.column(kind.name, kind.label, has_data: false))
}

pub view ReturnsTable(batches: [Batch]) {
  live table = data_table.table(district_rows(batches), row => row.district, columns())

  <data_table.Table table={@table} label="Returns" class="returns">
    view cell(row, field) {
      if BallotType.from_name(field) is some(kind) {
        id = row.batches[Int(kind)]
        <BatchCell id={id} batch={batches[id]}/>
      } else {
        {row.district}
      }
    }
  </data_table.Table>
}

view BatchCell(id: Size, batch: Batch) {
  <div
    id="batch-{id}"
    class="batch"
    class.suspicious={batch.is_suspicious()}
    class.aside={batch.is_set_aside()}
    tabindex="-1"
  >
    if batch.report is some(report) {
      <span class="figures">
        <span class="harbor">{report.votes.harbor.with_commas()}</span>
        " – "
        <span class="upland">{report.votes.upland.with_commas()}</span>
      </span>
      <small>{note_on(batch, report)}</small>
      <RulingButton id={id} batch={batch}/>
    } else {
      <span class="pending">"Up to {batch.issued.with_commas()} out"</span>
      <Lean usual={batch.usual}/>
    }
  </div>
}

view Lean(usual: Share) {
  live party = if usual * 2 >= whole { Party.harbor } else { Party.upland }

  <small class={party_class(@party)}>
    "Usually {percent(max(usual, whole - usual))} {@party.label}"
  </small>
}

// This may rule on a report (see app.stet), so keep that to its click. It gives up the focus just
// as a DecisionButton does.
pub view RulingButton(id: Size, batch: Batch) {
  live verb = if batch.is_set_aside() { "Restore" } else { "Set aside" }

  <button
    key={(session.tonight.moves.size, desk.opened)}
    class="ghost icon small"
    aria-label="{@verb} {batch_name(batch)}"
    data-tip="{@verb} this report"
    on.mousedown.prevent={}
    on.mouseup={Window.focus("batch-{id}")}
    on.click={desk.rule_on(id, if batch.is_set_aside() { :kept } else { :set_aside })}
  >
    <Icon name={if batch.is_set_aside() { icons.undo_2 } else { icons.eye_off }}/>
  </button>
}

fn note_on(batch: Batch, report: Report) -> Text {
  out = batch.most_out().with_commas()
  if batch.is_set_aside() { return "Set aside, {out} out" }
  if report.stage == :partial {
    return if batch.is_suspicious() { "Suspicious, {out} out" } else { "Up to {out} more" }
  }

  if batch.is_suspicious() { "Suspicious" } else { report.stage.label }
}
