// The results. Rivals who are still on their way are filled in as they arrive.
import fields
import extra/data_table
import ../game
import ../records { Outcome }
import ../rules/lines { Line }
import ../rules/script
import ../rules/wording
import ./chalked { Chalked }
import ./sudden_dialog { SuddenDialog }

pub data Row {
  line: Line,
  place: Text,
  driver: Text,
  time: Text,
  bumps: Int,
  delivered: Int,
  delays: Int,
}

pub Row is fields.Fields

fn row_for(line: Line) -> Row {
  Row {
    line,
    place: wording.ordinal(game.race.place(line)),
    driver: line.driver,
    time: game.race.arrival_tick(line).map(wording.clock) else "en route",
    bumps: game.race.cabin(line).bumps,
    delivered: game.race.delivered_by(line),
    delays: game.race.ledger.caused_by(line),
  }
}

pub view Arrivals(outcome: Outcome) {
  <SuddenDialog class="panel arrivals" aria-label="Arrivals" on.close={game.show_menu()}>
    <h2><Chalked text="{wording.ordinal(game.race.place(:red))} into {game.route.terminus}"/></h2>
    <p class="farewell">"“{script.farewell(game.race.place(:red))}”"</p>
    <Board/>
    <p class="verdict">
      "Your dignity is {wording.dignity(game.race.cabin(:red).bumps)}. Your passenger did not look up."
      match outcome.verdict {
        :untimed => {}
        :first_time => { " " <b>"That's the time to beat."</b> }
        :new_best => { " " <b>"Your best time yet!"</b> }
        :not_faster => if records.best(game.route) is some(best) {
          " Your best is {wording.clock(best)}."
        }
      }
    </p>
    if outcome.has_failed_to_save {
      <p class="unsaved"><Chalked text="This time couldn't be saved."/></p>
    }
    <div class="row">
      <button class="primary" autofocus on.click={game.start(game.route.next())}>
        "Next: {game.route.next().title}"
      </button>
      if game.route.is_fixed {
        <button on.click={game.start(game.route)}>"Ride again"</button>
      }
      <button on.click={game.show_menu()}>"All routes"</button>
    </div>
  </SuddenDialog>
}

view Board() {
  live columns = [
    data_table.column("driver", "Driver", sortable: false),
    data_table.column("time", "Time", sortable: false, numeric: true),
    data_table.column("bumps", "Bumps", sortable: false, numeric: true),
    data_table.column("delivered", "Hail on rivals", sortable: false, numeric: true),
    data_table.column("delays", "Delays caused", sortable: false, numeric: true),
  ]
  live rows = game.race.standings().map(line => row_for(line))
  live table = data_table.table(@rows, row => row.line.name, @columns)

  <data_table.Table table={@table} label="Results" cards={false}>
    view cell(row, field) {
      match field {
        "driver" => <b class="line-{row.line.name}">"{row.place} {row.driver}"</b>
        else => "{@table.cell_text(row, field)}"
      }
    }
  </data_table.Table>
}
