// The numbers behind the chart, with a row for each count that was tried.
import fields
import extra/data_table { Column, column }
import ../curve
import ../forecast { Forecast }
import ../idle { Cause }
import ../ram { Ram }
import ../units { memory_text, time_text }

data Row { cores: Int, finish: Int, roomy_finish: Int, shares: List<Text> }
Row is fields.Fields

// These columns are in the order of `curve.shares`.
const share_columns: List<Text> = ["Working"] + Cause.all.map(cause => Text(cause.label))

fn columns_for(ram: Ram) -> List<Column> {
  [column("cores", "Jobs at once"), column("finish", "Finishing time")]
    + share_columns.map(label => column(label, label, numeric: true, has_data: false))
    + [column("roomy_finish", "With {memory_text(ram.scaled(:twice).whole)}")]
}

pub view TrialTable(forecast: Forecast) {
  live columns = columns_for(forecast.sweep.ram)
  live rows = forecast.sweep.trials().map(trial => {
    Row {
      cores: trial.cores,
      finish: trial.finish,
      roomy_finish: forecast.sweep.series(memory: :twice).finish(trial.cores),
      shares: curve.shares(trial),
    }
  })

  live table = data_table.table(@rows, row => "{row.cores}", @columns, is_paged: false)
  live recommended = forecast.recommended()?.cores

  <details class="panel" id="trials">
    <summary>"All {forecast.sweep.tried()} counts that were tried"</summary>
    <data_table.Table table={@table} label="Counts tried" cards={false} style.max-height="24rem">
      view cell(row, field) {
        match field {
          "cores" => <span class="flagged">
            if row.cores == @recommended { <span class="badge success">"Recommended"</span> " " }
            "{row.cores}"
          </span>
          "finish" => <Finish time={row.finish} deadline={forecast.deadline}/>
          "roomy_finish" => <Finish time={row.roomy_finish} deadline={forecast.deadline}/>
          else => if share_columns.find(field) is some(at) { {row.shares[at]} }
        }
      }
    </data_table.Table>
  </details>
}

view Finish(time: Int, deadline: Int) {
  <span class="flagged">
    if time > deadline { <span class="badge danger">"Late"</span> " " }
    {time_text(time)}
  </span>
}
