// The explanations that are still standing, and those that their paperwork has ruled out.
import fields
import extra/data_table { Query }
import widgets/tabs
import ../desk
import ../rules/findings { Dropped, Findings }
import ../rules/mix_ups { MixUp }
import ../rules/paperwork { Inquiry }
import ../rules/ranking { Explanation }
import ../words/details
import ../words/phrases
import ../words/quoting
import ../words/titles

const page_size = 5

type Pile = standing | dropped

// The table is given positions, and its cells draw what's there.
data Row { position: Int }
Row is fields.Fields

pub view Explanations(inquiry: Inquiry, findings: Findings) {
  var pile = Pile.standing

  <section class="sheet" aria-labelledby="explanations-title">
    <header>
      <h2 id="explanations-title">"Explanations"</h2>
      <tabs.Tabs
        id="piles"
        aria-label="Explanations"
        items={Pile.all}
        selected={@pile}
        on.select={@pile = value}
      >
        view label(tab) {
          match tab {
            :standing => "Standing ({findings.standing.size})"
            :dropped => "Dropped ({desk.dropped.size})"
          }
        }
      </tabs.Tabs>
    </header>
    <tabs.Panel id="piles">
      match @pile {
        :standing => <Standing inquiry={inquiry} standing={findings.standing}/>
        :dropped => <RuledOut inquiry={inquiry} dropped={desk.dropped}/>
      }
    </tabs.Panel>
  </section>
}

view Standing(inquiry: Inquiry, standing: List<Explanation>) {
  <Listing
    key={inquiry.readings.size}
    count={standing.size}
    label="Standing explanations"
    headings={("Pick one to see its bridge", "Standing")}
    empty="No combination of up to three mix-ups gives their total and fits their paperwork."
  >
    view cell(position, is_first) {
      found = standing.get(position) else return
      if is_first {
        <button
          class="plain row-link"
          aria-current={desk.shown == found}
          on.click={desk.show(found)}
        >
          <MixUps inquiry={inquiry} mix_ups={found.mix_ups}/>
        </button>
      } else {
        <span class="badge" class.success={found.is_confirmed}>{titles.standing(found)}</span>
      }
    }
  </Listing>
}

view RuledOut(inquiry: Inquiry, dropped: List<Dropped>) {
  <Listing
    key={inquiry.readings.size}
    count={dropped.size}
    label="Dropped explanations"
    headings={("This gave their total", "But their paperwork has")}
    empty="An explanation comes here when it contradicts a figure that you've confirmed."
  >
    view cell(position, is_first) {
      gone = dropped.get(position) else return
      if is_first {
        <del><MixUps inquiry={inquiry} mix_ups={gone.mix_ups}/></del>
      } else {
        label = phrases.label_of(gone.reading.line, inquiry.ours.lots.size)
        "{label} {quoting.reading(gone.reading, inquiry.ours.terms)}"
      }
    }
  </Listing>
}

view Listing(count: Size, label: Str, headings: (Str, Str), empty: Str, cell: view(Int, Bool)) {
  var query = Query { page_size }
  live columns = [
    data_table.column("first", headings.0, cell_class: "wrap", has_data: false),
    data_table.column("second", headings.1, cell_class: "card-top", has_data: false),
  ]
  live rows = List.filled_by(count, position => Row { position })
  live listing =
    data_table.table(@rows, row => "{row.position}", @columns, @query, on.query: @query = value)

  <data_table.Table class="listing" table={@listing} label={label} empty={empty}>
    view cell(row, field) { cell(row.position, field == "first") }
  </data_table.Table>
  if count > page_size {
    <data_table.Footer class="pages" table={@listing} label={label}/>
  }
}

view MixUps(inquiry: Inquiry, mix_ups: [MixUp]) {
  <span class="mix-ups">
    if mix_ups.is_empty() { "No mix-up at all" }
    for i, mix_up in mix_ups key i {
      name = titles.step_name(mix_up, inquiry, mix_ups)
      <span class="mix-up">
        {name.title}
        if mix_up.change is not :basis(_) {
          " "
          <small class.by-lot={details.is_across_lots(mix_up)}>
            {details.theirs(mix_up, inquiry, mix_ups)}
          </small>
        }
        if name.guess != "" { <small class="guess">", {name.guess}"</small> }
      </span>
    }
  </span>
}
