// The overnight shows that the browser remembers, to be played again.
import fields
import extra/data_table
import widgets/dialog
import ../rules/scorebook { Entry }
import ../rules/show_number { ShowNumber }
import ../rules/ticks { clock }

pub data Row { number: ShowNumber, radios: Int, ticks: Int }
pub Row is fields.Fields

const columns = [
  data_table.column("number", "Show"),
  data_table.column("radios", "Radios", numeric: true),
  data_table.column("ticks", "Time", numeric: true),
  data_table.actions_column("Play again", width: 80),
]

pub view PastShows(entries: [Entry], on.choose: ShowNumber, on.close) {
  live rows =
    entries.map(it => Row { number: it.number, radios: it.best.radios, ticks: it.best.ticks })
  live table = data_table.table(@rows, row => "{row.number}", columns, is_paged: false)

  <dialog.Dialog aria-label="Past shows" on.close={on.close()}>
    <div class="stack">
      <h2>"Your best in past shows"</h2>
      <data_table.Table
        table={@table}
        label="Best scores"
        empty="Finish a call, and its show will be listed here."
        cards={false}
        style.max-height="55dvh"
      >
        view cell(row, field) {
          match field {
            "number" => "{row.number}"
            "radios" => "{row.radios}"
            "ticks" => "{clock(row.ticks)}"
            else => <button
              class="small"
              aria-label="Play show {row.number}"
              on.click={on.choose(row.number)}
            >
              "Play"
            </button>
          }
        }
      </data_table.Table>
      <button on.click={on.close()}>"Close"</button>
    </div>
  </dialog.Dialog>
}
