import fields
import icons { Icon }
import extra/data_table { column }
import ../rules/mix { Mix, compartments }
import ../rules/money { reais_text }
import ../rules/ranking { handful, place_of }
import ../state/saved
import ../state/shop
import ../state/till
import ./save_form { SaveForm }

data Row { place: Int, name: Text, amount: Int, day_calls: Int, week_calls: Int, fistfuls: Int }
Row is fields.Fields

live rows = saved.standings.map(standing => Row {
  place: place_of(standing.score, saved.standings),
  name: standing.saved.name,
  amount: standing.saved.mix.amount,
  day_calls: standing.score.daily_calls[Int(shop.day)],
  week_calls: standing.score.calls(),
  fistfuls: standing.score.fistfuls,
})

live columns = [
  column("place", "Rank"),
  column("name", "Mix", cell_class: "wrap"),
  column("split", "Rolls and notes", has_data: false),
  column("amount", "Float"),
  column("day_calls", "{shop.day.short_label()} calls"),
  column("week_calls", "Week's calls"),
  column("fistfuls", "Fistfuls"),
  data_table.actions_column("Actions", width: 150),
]

pub view Standings() {
  live table = data_table.table(@rows, row => row.name, @columns, default_sort: "place")

  <section class="panel standings" aria-label="Saved mixes">
    <header>
      <hgroup>
        <h2>"Saved mixes"</h2>
        <p>
          "Each one meets the same customers, those of week {shop.week_number}, and the fewest calls wins. "
          "Ties go to the fewest fistfuls: change in more than {handful} pieces."
        </p>
      </hgroup>
      <SaveForm/>
    </header>
    if saved.is_unreadable {
      <p class="unreadable" role="alert">
        "The mixes that were kept in this browser couldn't be read, and have been set aside."
      </p>
    }
    <data_table.Table
      table={@table}
      label="Ranking"
      empty="Nothing is saved. Save a mix, and then try to beat it."
    >
      view cell(row, field) {
        mix = saved.standings.first_where(it => it.saved.name == row.name)?.saved.mix else return
        match field {
          "place" => <span class="place" class.first={row.place == 1}>"{row.place}"</span>
          "name" => <strong>{row.name}</strong>
          "split" => <Split mix={mix}/>
          "amount" => "{reais_text(row.amount * 100)}"
          "week_calls" => <strong>"{row.week_calls}"</strong>
          "actions" => <Actions name={row.name} mix={mix}/>
          else => "{@table.cell_text(row, field)}"
        }
      }
    </data_table.Table>
    if @table.page_count > 1 { <data_table.Footer table={@table}/> }
  </section>
}

// The tray in miniature, with how many rolls or notes each compartment has.
view Split(mix: Mix) {
  <span class="miniature">
    for kind in compartments {
      <span class="slot money-{kind.name}" class.unused={mix.packs_of(kind) == 0}>
        <b>"{mix.packs_of(kind)}"</b>
        <small>{kind.label}</small>
      </span>
    }
  </span>
}

view Actions(name: Str, mix: Mix) {
  <span class="buttons">
    <button
      class="small load"
      aria-label="Load {name}"
      disabled={mix == till.mix}
      on.click={till.load(mix)}
    >
      if mix == till.mix { "Loaded" } else { "Load" }
    </button>
    <button class="ghost icon small" aria-label="Delete {name}" on.click={saved.delete(name)}>
      <Icon name={icons.trash_2}/>
    </button>
  </span>
}
