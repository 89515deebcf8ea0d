// The figures under the house: this round's readings, and how the rounds have gone.
import fields
import extra/data_table
import ../advice
import ../job { Job }
import ../overview { Line }
import ../progress
import ../reading { degrees }
import ./gauges { ShareBar }

data Cells { at: Size, name: Text, setting: Text, drop: Int?, share: Int? }
Cells is fields.Fields

const columns: List<data_table.Column> = [
  data_table.column("name", "Radiator"),
  data_table.column("setting", "Lockshield", sortable: false),
  data_table.column("drop", "Drop", numeric: true),
  data_table.column("share", "Share", numeric: true),
]

pub view Readings(lines: List<Line>) {
  live rows = lines.map(line => Cells {
    at: line.at,
    name: line.radiator.name,
    setting: line.radiator.valve.setting(),
    drop: line.reading.map(it => Int(it.drop())),
    share: line.share,
  })

  live table = data_table.table(@rows, row => "{row.at}", columns, is_paged: false)

  <section class="readings">
    <h2>"This round"</h2>
    <p>
      "The drop is how much the water cools in a radiator. A share of 100% is its fair part of the water."
    </p>
    <data_table.Table table={@table} label="This round" cards={false} class="figures">
      view cell(row, field) {
        match field {
          "drop" => if row.drop is some(drop) { "{degrees(drop)}°" } else { "–" }
          "share" => if row.share is some(percent) {
            <div class="share"><ShareBar percent={percent}/> <span>"{percent}%"</span></div>
          } else {
            "–"
          }
          else => "{@table.cell_text(row, field)}"
        }
      }
    </data_table.Table>
  </section>
}

pub view Progress(job: Job) {
  live stages = progress.stages(job)

  // The scale ends at a whole ten degrees, beyond the largest drop.
  live scale = ((@stages.flat_map(stage => stage.drops).max() else 0) / 100 + 1) * 100

  fn across(tenths: Int) -> Int { tenths * 100 / @scale }

  if not @stages.is_empty() {
    <section>
      <h2>"Round by round"</h2>
      <p>
        "Each dot is one radiator's drop, from 0 to {@scale / 10} °C. The aim is to get them within {advice.balanced_spread / 10} °C of each other."
      </p>
      <ol class="stages">
        for at, stage in @stages key at {
          <li class.is-balanced={stage.is_balanced} class.is-current={stage.is_current}>
            <span class="work">{stage.work}</span>
            <span class="track" aria-hidden="true">
              <span
                class="range"
                style.left="{across(stage.drops.min() else 0)}%"
                style.width="{across(stage.spread)}%"
              ></span>
              for room, drop in stage.drops key room { <i style.left="{across(drop)}%"></i> }
            </span>
            <span class="spread">"{degrees(stage.spread)}° apart"</span>
          </li>
        }
      </ol>
    </section>
  }
}
