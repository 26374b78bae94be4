// A back office interview that explains the gap between two valuations of the same gold.
import icons { Icon }
import site
import widgets/menus
import widgets/toasts
import ./desk
import ./entry/draft { Draft }
import ./entry/examples { Example }
import ./views/bridge_table { BridgeTable }
import ./views/calculation { Calculation }
import ./views/explanations { Explanations }
import ./views/interview { Interview }
import ./views/query { Query }
import ./views/totals { Totals }
import ./words/phrases

// The search is about ten times as fast in Wasm, and five lots need that.
const config = site.Config { wasm: ["site/src/rules/findings"] }

view Page() {
  <Masthead/>
  <main class="desk">
    <Calculation/>
    <div class="results">
      if desk.inquiry is some(inquiry)
          and desk.found is some(findings)
          and desk.shown is some(shown) {
        <Totals inquiry={inquiry}/>
        // A line that was chosen or half answered mustn't pass to the lot that takes its number.
        <Interview
          key="{inquiry.their_total} {inquiry.ours.lots.size}"
          inquiry={inquiry}
          findings={findings}
        />
        if findings.verdict != :agreed { <Explanations inquiry={inquiry} findings={findings}/> }
        <BridgeTable inquiry={inquiry} shown={shown} currency={desk.shown_in}/>
        if findings.verdict != :agreed {
          <Query inquiry={inquiry} shown={shown} currency={desk.shown_in}/>
        }
      } else {
        <Waiting/>
      }
    </div>
  </main>
  <toasts.ToastList/>
}

view Masthead() {
  fn start_afresh() {
    desk.replace_with(Draft.blank())
    Window.focus("field-weight")
  }

  <header class="masthead">
    <span class="mark"><Icon name={icons.scale}/></span>
    <hgroup>
      <h1>"Why Our Gold Figures Differ"</h1>
      <p>"Two totals for one parcel. Find the mix-up, check it on paper, and ask politely."</p>
    </hgroup>
    <div class="row">
      <menus.Menu>
        view label() { "Examples" <Icon name={icons.chevron_down}/> }
        for example in Example.all {
          <menus.MenuItem on.click={desk.replace_with(example.draft())}>
            {example.title}
          </menus.MenuItem>
        }
      </menus.Menu>
      <button on.click={start_afresh()}><Icon name={icons.plus}/>"New parcel"</button>
    </div>
  </header>
}

view Waiting() {
  live wanted = desk.parcel.wanted().map(((field, lot)) => {
    phrases.mid_sentence(phrases.of_lot(field.label, lot, desk.parcel.lot_count()))
  })

  <section class="waiting">
    <Icon name={icons.scale}/>
    <h2>"Start with the two figures"</h2>
    <p>"Still needed: {phrases.list(@wanted)}."</p>
    <p class="muted">
      "The page then tries up to three ordinary mix-ups at a time, and asks you for the line of "
      "their paperwork that best tells the matches apart. Nothing leaves this browser."
    </p>
  </section>
}
