// The overnight shows that the browser remembers, to be played again.
import fields
import icons { Icon }
import extra/data_table
import widgets/dialog
import ../rules/scorebook { Entry }
import ../rules/show_number { ShowNumber }
import ../rules/ticks { clock }

pub data Row { number: ShowNumber, radios: Int, ticks: Int, is_won: Bool }
pub Row is fields.Fields

const columns = [
  data_table.column("number", "Show", width: 116),
  data_table.column("radios", "Radios", width: 84, numeric: true),
  data_table.column("ticks", "Time", width: 80, numeric: true),
]

pub view PastShows(entries: [Entry], on.choose: ShowNumber, on.close) {
  live rows = entries.map(it => Row {
    number: it.number,
    radios: it.best.radios,
    ticks: it.best.ticks,
    is_won: it.best.is_won,
  })

  live table = data_table.table(@rows, row => "{row.number}", columns, is_paged: false)

  <dialog.Dialog aria-label="Past shows" on.close={on.close()}>
    <div class="stack">
      <h2>"Your best in past shows"</h2>
      <data_table.Table
        table={@table}
        label="Best scores"
        empty="Finish a call, and its show will be listed here."
        cards={false}
        style.max-height="55dvh"
      >
        view cell(row, field) {
          match field {
            "radios" => {
              if row.is_won { <b class="success">"Win "</b> }
              "{row.radios}"
            }
            "ticks" => "{clock(row.ticks)}"
            else => <button
              class="small"
              aria-label="Play show {row.number}"
              on.click={on.choose(row.number)}
            >
              <Icon name={icons.play}/>"{row.number}"
            </button>
          }
        }
      </data_table.Table>
      <button on.click={on.close()}>"Close"</button>
    </div>
  </dialog.Dialog>
}
