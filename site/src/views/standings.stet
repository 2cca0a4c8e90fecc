import fields
import icons { Icon }
import extra/data_table { column }
import ../rules/mix { Mix, compartments }
import ../rules/money { reais_text }
import ../rules/ranking { Standing, handful }
import ../state/judging
import ../state/saved
import ../state/shop
import ../state/till
import ../state/years
import ./save_form { SaveForm }
import ./working { Working, figure_text }

// A figure is none until it has been worked out.
data Row {
  place: Int? = none,
  name: Text,
  amount: Int,
  day_calls: Int? = none,
  calls: Int? = none,
  fistfuls: Int? = none,
}

Row is fields.Fields

live rows = saved.standings.map(standing => ranked_row(standing))
  + saved.waiting.map(it => Row { name: it.name, amount: it.mix.amount })

fn ranked_row(standing: Standing) -> Row {
  Row {
    place: saved.place_for(standing.score),
    name: standing.saved.name,
    amount: standing.saved.mix.amount,
    day_calls: if judging.is_by_year {
      years.of(standing.saved.mix)?.calls_on(shop.week_number, shop.day)
    } else {
      standing.score.daily_calls[Int(shop.day)]
    },
    calls: standing.score.calls(),
    fistfuls: standing.score.fistfuls,
  }
}

live columns = [
  column("place", "Rank"),
  column("name", "Mix", cell_class: "wrap"),
  column("split", "Rolls and notes", has_data: false),
  column("amount", "Float"),
  column("day_calls", "{shop.day.short_label()} calls"),
  column("calls", "{judging.span.label}'s calls"),
  column("fistfuls", if judging.is_by_year { "Year's fistfuls" } else { "Fistfuls" }),
  column("lead", "Weeks against the drawer", hidden: not judging.is_by_year, has_data: false),
  data_table.actions_column("Actions", width: 150),
]

pub view Standings() {
  live table = data_table.table(@rows, row => row.name, @columns, default_sort: "place")

  <section class="panel standings" class.by-year={judging.is_by_year} aria-label="Saved mixes">
    <header>
      <hgroup>
        <div class="title">
          <h2>"Saved mixes"</h2>
          if not saved.waiting.is_empty() { <small><Working/></small> }
        </div>
        <p>
          if judging.is_by_year {
            "Each one meets the same customers, those of all 52 weeks, and the fewest calls in the year wins. "
            "Ties go to the fewest fistfuls in the year: change in more than {handful} pieces. "
            "Each row also counts the weeks with fewer, the same and more calls than the drawer's mix."
          } else {
            "Each one meets the same customers, those of week {shop.week_number}, and the fewest calls wins. "
            "Ties go to the fewest fistfuls: change in more than {handful} pieces."
          }
        </p>
      </hgroup>
      <SaveForm/>
    </header>
    if saved.is_unreadable {
      <p class="unreadable" role="alert">
        "The mixes that were kept in this browser couldn't be read, and have been set aside."
      </p>
    }
    <data_table.Table
      table={@table}
      label="Ranking"
      empty="Nothing is saved. Save a mix, and then try to beat it."
    >
      view cell(row, field) {
        mix = saved.mixes.first_where(it => it.name == row.name)?.mix else return
        match field {
          "place" => <span class="place" class.first={row.place == 1}>
            {figure_text(row.place)}
          </span>
          "name" => <strong>{row.name}</strong>
          "split" => <Split mix={mix}/>
          "amount" => "{reais_text(row.amount * 100)}"
          "day_calls" => "{figure_text(row.day_calls)}"
          "calls" => <strong>{figure_text(row.calls)}</strong>
          "fistfuls" => "{figure_text(row.fistfuls)}"
          "lead" => <Lead mix={mix}/>
          "actions" => <Actions name={row.name} mix={mix}/>
          else => "{@table.cell_text(row, field)}"
        }
      }
    </data_table.Table>
    if @table.page_count > 1 { <data_table.Footer table={@table}/> }
  </section>
}

// The tray in miniature, with how many rolls or notes each compartment has.
view Split(mix: Mix) {
  <span class="miniature">
    for kind in compartments {
      <span class="slot money-{kind.name}" class.unused={mix.packs_of(kind) == 0}>
        <b>"{mix.packs_of(kind)}"</b>
        <small>{kind.label}</small>
      </span>
    }
  </span>
}

// Only its text changes. Adding and removing elements in every row made a drag stutter.
view Lead(mix: Mix) {
  live lead = years.lead_of(mix)

  <span class="lead">
    <span>"{figure_text(@lead?.fewer)} fewer, "</span>
    <span>"{figure_text(@lead?.same)} same, "</span>
    <span>"{figure_text(@lead?.more)} more"</span>
  </span>
}

view Actions(name: Str, mix: Mix) {
  <span class="buttons">
    <button
      class="small load"
      aria-label="Load {name}"
      disabled={mix == till.mix}
      on.click={till.load(mix)}
    >
      if mix == till.mix { "Loaded" } else { "Load" }
    </button>
    <button class="ghost icon small" aria-label="Delete {name}" on.click={saved.delete(name)}>
      <Icon name={icons.trash_2}/>
    </button>
  </span>
}
