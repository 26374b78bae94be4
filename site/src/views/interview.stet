// The interview: where things stand, the next question, and the answers so far.
import icons { Icon }
import widgets/menus
import ../desk
import ../rules/findings { Findings }
import ../rules/paperwork { Inquiry, Line }
import ../words/asking
import ../words/phrases
import ../words/quoting
import ./invoice { Invoice }
import ./question { Question, likely_unit }

pub view Interview(inquiry: Inquiry, findings: Findings) {
  // The clerk may have another line to hand than the one that's asked for.
  var chosen: Line? = none
  live lines = inquiry.lines()
  live asked = @lines.first_where(line => @chosen == line) else findings.next_line

  // The control that was used has gone by now, so the focus is moved on to the next question.
  fn turn_to(line: Line?) {
    @chosen = line
    is_over = line is none and desk.found?.next_line is none
    Window.focus(if is_over { "verdict" } else { "question" })
  }

  <section class="sheet interview" aria-labelledby="verdict">
    <div class="talk">
      <h2 id="verdict" tabindex="-1" aria-live="polite" data-verdict={findings.verdict}>
        if findings.verdict is :agreed | :confirmed {
          <Icon name={icons.badge_check}/>
        } else {
          <Icon name={icons.search}/>
        }
        {asking.headline(findings)}
      </h2>
      if @asked is some(line) {
        <Question
          key="{line.position()} {inquiry.ours.terms.name} {likely_unit(inquiry).name}"
          inquiry={inquiry}
          findings={findings}
          line={line}
          on.answer={turn_to(none)}
        />
      } else {
        <p class="conclusion">{asking.conclusion(inquiry, findings)}</p>
      }
      <Answers inquiry={inquiry} on.withdraw={turn_to(none)}/>
      <div class="row">
        <menus.Menu class="small ghost">
          view label() { <Icon name={icons.list_plus}/> "Give another line" }
          for line in @lines key line.position() {
            <menus.MenuItem on.click={turn_to(line)}>
              {phrases.label_of(line, inquiry.ours.lots.size)}
            </menus.MenuItem>
          }
        </menus.Menu>
        if @asked != findings.next_line {
          <button class="small ghost" on.click={turn_to(none)}>"Never mind"</button>
        }
      </div>
    </div>
    if desk.example is some(example) { <Invoice example={example}/> }
  </section>
}

view Answers(inquiry: Inquiry, on.withdraw) {
  live answers = inquiry.readings.map(it => (it.line, quoting.reading(it, inquiry.ours.terms)))
    + inquiry.missing.map(line => (line, "not there"))

  if not @answers.is_empty() {
    <ul class="answers" aria-label="Read from their paperwork">
      for (line, text) in @answers key line.position() {
        <li>
          <span class="line">{phrases.label_of(line, inquiry.ours.lots.size)}</span>
          <b>{text}</b>
          <span>
            if inquiry.reading_of(line) is some(reading) {
              fits = inquiry.prints_rounded(inquiry.ours, reading)
              <span class="badge" class.warning={not fits}>{asking.remark(line, fits)}</span>
            }
          </span>
          <button
            class="icon ghost small"
            aria-label="Take back the {phrases.name_of(line, inquiry.ours.lots.size)}"
            on.click={
              desk.withdraw(line)
              on.withdraw()
            }
          >
            <Icon name={icons.x}/>
          </button>
        </li>
      }
    </ul>
  }
}
