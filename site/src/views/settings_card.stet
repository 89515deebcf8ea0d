// The card that ends the job, on screen and on paper.
import fields
import icons { Icon }
import extra/data_table
import widgets/toasts
import ../card { Card }
import ../reading { degrees }
import ./gauges { Notches }
import ./heading { Heading }

data Cells { at: Size, name: Text, setting: Text, drop: Text }
Cells is fields.Fields

const columns: List<data_table.Column> = [
  data_table.column("name", "Radiator", sortable: false),
  data_table.column("setting", "Lockshield", sortable: false),
  data_table.column("drop", "Drop", sortable: false, width: 64, numeric: true),
]

pub view SettingsCard(sheet: Card, heading: Text, on.flush: Size) {
  live rows = List.filled_by(sheet.rows.size, at => {
    row = sheet.rows[at]
    Cells {
      at,
      name: row.name,
      setting: row.valve.setting(),
      drop: "{degrees(row.reading.drop())}°",
    }
  })

  live table = data_table.table(@rows, row => "{row.at}", columns, is_paged: false)

  action copy_card() {
    skip if running

    if await Clipboard.write(sheet.text(heading)) {
      toasts.show("The card is copied.", kind: :success)
    } else {
      toasts.show("This browser wouldn't copy it.", kind: :error)
    }
  }

  <Heading over={heading}>{sheet.verdict.title()}</Heading>
  <p class="summary">{sheet.summary()}</p>
  <data_table.Table table={@table} label="Settings" cards={false} class="settings">
    view cell(cells, field) {
      row = sheet.rows.get(cells.at) else return
      if field == "setting" {
        <div class="setting">
          <b>{cells.setting}</b>
          <Notches valve={row.valve}/>
          if row.as_found != row.valve { <small>"was {row.as_found.setting()}"</small> }
        </div>
      } else {
        {@table.cell_text(cells, field)}
      }
    }
  </data_table.Table>
  if not sheet.repairs.is_empty() {
    <Notes title="Repairs">
      for at, repair in sheet.repairs key at { <li>{repair}</li> }
    </Notes>
  }
  if not sheet.to_do.is_empty() {
    <Notes title="Still to do">
      for at, line in sheet.to_do key at {
        <li>
          <span id="to-do-{at}">{line.words()}</span>
          if line is :sludge(_, room) {
            <button
              class="small screen-only"
              aria-describedby="to-do-{at}"
              on.click={on.flush(room)}
            >
              "I've flushed it"
            </button>
          }
        </li>
      }
    </Notes>
  }
  <small class="muted">{sheet.how_to_reset()}</small>
  <p class="screen-only">
    "Before you go, refit the lockshields' caps and set the thermostatic heads back."
  </p>
  <div class="row screen-only">
    <button class="primary" on.click={Window.print()}>
      <Icon name={icons.printer}/>"Print the card"
    </button>
    <button on.click={copy_card()}><Icon name={icons.clipboard}/>"Copy as text"</button>
  </div>
}

view Notes(title: Str, children: view()) {
  <div class="notes">
    <h2>{title}</h2>
    <ul>children()</ul>
  </div>
}
