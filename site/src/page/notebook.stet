// The record of the trials: a table of the damage, and a chart of the last two.
import fields
import extra/data_table { column }
import ../figure { Figure }
import ../trial { Trial }
import ./chart { Chart }
import ./compare { CompareButton }
import ./screen
import ./session

data Row {
  number: Int,
  tank: Text,
  is_measuring: Bool,
  quake: Text,
  liquid: Int,
  had_liquid: Bool,
  sinking: F64,
  tilt: F64,
  pipe_rise: F64,
  volcanoes: Int,
}

Row is fields.Fields

fn Row.of(trial: Trial) -> Row {
  Row {
    number: trial.number,
    tank: trial.description(),
    is_measuring: trial.progress == :running,
    quake: trial.strength.title,
    liquid: trial.damage.liquid_percent,
    had_liquid: trial.damage.had_liquid,
    sinking: F64(trial.damage.sinking()),
    tilt: F64(trial.damage.tilt()),
    pipe_rise: F64(trial.damage.pipe_rise()),
    volcanoes: trial.damage.volcanoes,
  }
}

pub view Notebook() {
  live rows = session.experiment.trials.map(Row.of).reversed()
  live columns = [
    column("number", "Trial"),
    column("tank", "Tank", cell_class: "name"),
    column("quake", "Quake"),
    column("liquid", "Liquid sand", numeric: true),
    column("sinking", "Sinking", numeric: true),
    column("tilt", "Tilt", numeric: true),
    column("pipe_rise", "Pipe rise", numeric: true),
    column("volcanoes", "Volcanoes", numeric: true),
    data_table.Column { ..data_table.actions_column("Buttons"), width: none },
  ]
  live table = data_table.table(@rows, row => "{row.number}", @columns)

  <div class="notebook">
    if @rows.is_empty() {
      <p>"Each shake's worst damage is noted here, to compare with the next."</p>
    } else {
      <data_table.Table table={@table} label="The worst damage in each trial">
        view cell(row, field) {
          match field {
            "tank" => {
              {row.tank}
              if row.is_measuring { " " <em class="measuring">"still measuring"</em> }
            }
            "actions" => <div class="row-buttons">
              <CompareButton number={row.number}/><BringBackButton number={row.number}/>
            </div>
            "liquid" => <span>{Figure.liquid(row.liquid, row.had_liquid).text()}</span>
            "sinking" => <span>{Figure.length(row.sinking).text()}</span>
            "tilt" => <span>{Figure.angle(row.tilt).text()}</span>
            "pipe_rise" => <span>{Figure.length(row.pipe_rise).text()}</span>
            else => <span>{@table.cell_text(row, field)}</span>
          }
        }
      </data_table.Table>
    }
  </div>
}

// This is a view of its own so that app.stet can claim that the notebook gives no other command.
pub view BringBackButton(number: Int) {
  claim before session.send(command) { command is :bring_back(_) }

  <button
    class="small"
    aria-label="Bring back trial {number}"
    on.click={
      session.send(:bring_back(number))
      screen.show_outcome(:bring_back(number))
    }
  >
    "Bring back"
  </button>
}

pub view LatestChart() {
  <Chart
    traces={last_two(session.experiment.trials)}
    label="That share over time, in the last two trials."
  />
}

fn last_two(trials: [Trial]) -> List<(Int, List<F32>)> {
  trials[max(trials.size - 2, 0)..].reversed().map(trial => (trial.number, trial.strains))
}
