// One question about their paperwork, and the ways to answer it.
import ../desk
import ../entry/typing
import ../rules/figures
import ../rules/findings { Findings }
import ../rules/paperwork { Inquiry, Line, Reading }
import ../rules/questions
import ../rules/weights { Unit }
import ../rules/worksheet { LotAt }
import ../words/asking
import ../words/quoting

const most_shortcuts = 3

pub view Question(inquiry: Inquiry, findings: Findings, line: Line, on.answer) {
  var text = ""
  var unit = likely_unit(inquiry)
  var problem: Text? = none

  fn give(given: Text?, in_unit: Unit) {
    desk.answer(line, given, in_unit)
    on.answer()
  }

  fn give_unlisted(lot: LotAt) {
    desk.answer_unlisted(lot)
    on.answer()
  }

  fn submit() {
    _ = typing.read(line.heading(), @text) catch found {
      @problem = found.message
      return
    }

    give(@text, @unit)
  }

  <form class="question" on.submit={submit()}>
    <div>
      <h3 id="question" tabindex="-1">{asking.question(line, inquiry.ours)}</h3>
      <p class="reason muted">{asking.reason(inquiry, findings, line)}</p>
    </div>
    <div class="answer">
      <span class="input">
        <input
          id="answer"
          aria-label="Their figure for this line"
          aria-describedby="question answer-note"
          aria-invalid={@problem is not none}
          autocomplete="off"
          value={edit @text}
          on.input={@problem = none}
        />
        <span class="muted">{quoting.unit_of(line.heading(), inquiry.ours.terms)}</span>
      </span>
      if line.is_weight() {
        <select aria-label="Their unit" value={edit @unit}>
          for choice in Unit.all { <option value={choice.name}>{choice.plural}</option> }
        </select>
      }
      <button class="primary">"Confirm"</button>
      <button type="button" on.click={give(none, @unit)}>"It isn't there"</button>
      if line is :weight(lot) and inquiry.ours.lots.size > 1 {
        <button type="button" on.click={give_unlisted(lot)}>"They don't list this lot"</button>
      }
    </div>
    if @problem is some(message) {
      <small id="answer-note" class="danger" role="alert">{message}</small>
    } else {
      <small id="answer-note" class="muted">{asking.hint(line)}</small>
    }
    <Shortcuts
      inquiry={inquiry}
      findings={findings}
      line={line}
      on.pick={give(figures.show(value.written.figure, value.written.places), value.unit)}
    />
  </form>
}

// Paperwork usually keeps to one unit, which needn't be ours. A lot that they don't list has none.
pub fn likely_unit(inquiry: Inquiry) -> Unit {
  weights = inquiry.readings.filter(it => it.line.is_weight() and not it.is_unlisted())
  weights.last()?.unit else inquiry.ours.unit()
}

// The figures that the line is likeliest to have, to save typing one. A fitted price is only
// rough, so it isn't offered.
view Shortcuts(inquiry: Inquiry, findings: Findings, line: Line, on.pick: Reading) {
  live exact = findings.standing.filter(found => {
    line != :price or found.mix_ups.all(mix_up => mix_up.cause != :fitted_price)
  })

  live outcomes = questions.outcomes(inquiry, @exact, line)
    .filter(outcome => typing.is_in_range(line.heading(), outcome.reading.written.figure))

  <div class="shortcuts" role="group" aria-label="Likely figures">
    <span class="muted">"Or, if it says just this:"</span>
    for i, outcome in @outcomes[..min(@outcomes.size, most_shortcuts)] key i {
      figure = quoting.reading(outcome.reading, inquiry.ours.terms)
      <button
        type="button"
        class="small"
        aria-label="It says {figure}"
        on.click={on.pick(outcome.reading)}
      >
        {figure}
        if outcome.is_ours {
          " "
          <small class="muted">
            if line == :sum { "as their total" } else { "as ours" }
          </small>
        }
      </button>
    }
  </div>
}
