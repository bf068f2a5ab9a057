// The dialog that shows one trial beside another. It only reads the session, which goes on behind.
import extra/data_table { Query, column }
import widgets/dialog
import ../comparison { Condition, Line, Summary, compare, first_partner }
import ./chart { Chart }
import ./session

// These are trials' numbers. None is ever used again, so one that has dropped out never comes back.
var compared: Int? = none
var beside: Int? = none

fn open(number: Int) {
  trial = session.experiment.trial(number) else return
  (@compared, @beside) = (number, first_partner(trial, session.experiment.trials))
}

pub view CompareButton(number: Int) {
  <button class="small" aria-label="Compare trial {number}" on.click={open(number)}>
    "Compare"
  </button>
}

pub view CompareDialog() {
  live comparison = if @compared is some(number) {
    compare(session.experiment.trials, number, @beside)
  } else {
    none
  }

  if @comparison is some(comparison) {
    (trial, other) = (comparison.trial, comparison.other)

    // Unlike a Dialog, this stays open at a click outside, such as the second of a double click.
    <dialog.AlertDialog
      role="dialog"
      class="comparison"
      aria-labelledby="compared"
      on.close={@compared = none}
    >
      <header>
        <h2 id="compared">"Compare trial {trial.number}"</h2>
        <button on.click={@compared = none}>"Close"</button>
      </header>
      <Partners number={trial.number}/>
      <div class="overview">
        <div>
          <dl>
            if other is some(shown) { <Side trial={shown} is_other={true}/> }
            <Side trial={trial} is_other={false}/>
          </dl>
          <div class="verdict" role="status">
            if other is not none { <p>{verdict(comparison.differences)}</p> }
            if comparison.is_unfair() {
              <p class="unfair">"Not a fair test: change one thing at a time."</p>
            }
          </div>
        </div>
        <Chart traces={traces(trial, other)} label="That share over time, in these trials."/>
      </div>
      <Figures number={trial.number} other={other?.number} lines={comparison.lines}/>
    </dialog.AlertDialog>
  }
}

view Partners(number: Int) {
  live choices = session.experiment.trials
    .filter(row => row.number != number)
    .map(row => (row.number, "Trial {row.number}: {row.description()} ({row.strength.title})"))

  if @choices.is_empty() {
    <p>"There's no other trial to put beside this one yet."</p>
  } else {
    <label>
      "Beside"
      <select autofocus value={edit @beside}>
        if @beside is none { <option value="">"Choose another trial"</option> }
        for (choice, title) in @choices key choice { <option value={choice}>{title}</option> }
      </select>
    </label>
  }
}

view Side(trial: Summary, is_other: Bool) {
  <div class.other={is_other}>
    <dt>"Trial {trial.number}"</dt>
    <dd>
      "{trial.tank}. {trial.quake} quake, "
      if trial.seconds is some(seconds) {
        "measured for {seconds.with_noun("second", "seconds")}"
      } else {
        <em class="measuring">"still measuring"</em>
      }
      "."
    </dd>
  </div>
}

fn verdict(differences: [Condition]) -> Text {
  if differences.is_empty() { return "Nothing differs." }
  "What differs: {differences.map(condition => Text(condition.title)).join(", ")}."
}

fn traces(trial: Summary, other: Summary?) -> List<(Int, List<F32>)> {
  var traces: List<(Int, List<F32>)> = [(trial.number, trial.strains)]
  if other is some(shown) { traces.push((shown.number, shown.strains)) }
  traces
}

view Figures(number: Int, other: Int?, lines: List<Line>) {
  live is_alone = other is none
  live columns = [
    column("name", "Damage", sortable: false),
    column("other", "Trial {other else number}", sortable: false, hidden: @is_alone),
    column("trial", "Trial {number}", sortable: false),
    column("difference", "Difference", sortable: false, hidden: @is_alone),
  ]

  // However many models there are, they're all on the one page.
  live query = Query { page_size: lines.size }
  live table = data_table.table(lines, line => line.id, @columns, query: @query)

  <data_table.Table
    table={@table}
    label="Each building's worst sinking and tilt, and each pipe's rise"
    cards={false}
  />
  <p>"Buildings have their worst sinking and tilt, and pipes their rise."</p>
}
