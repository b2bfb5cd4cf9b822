// What passes each way, and what each country is left with.
import fields
import extra/data_table
import ../rules/ledger { Measure }
import ../rules/territory { Country }
import ../state/proposal
import ../words/amounts

pub data Line { measure: Text, to_aldory: Int, to_brevia: Int, balance: Text }
pub Line is fields.Fields

fn line_for(measure: Measure) -> Line {
  exchange = proposal.accounts.of(measure)
  Line {
    measure: amounts.measure_title(measure),
    to_aldory: exchange.aldory.gains,
    to_brevia: exchange.brevia.gains,
    balance: amounts.balance(exchange),
  }
}

pub view ExchangePanel() {
  live columns = [
    data_table.column("measure", "Passing", sortable: false),
    data_table.column("to_aldory", "To Aldory", sortable: false),
    data_table.column("to_brevia", "To Brevia", sortable: false),
    data_table.column("balance", "Balance", sortable: false, numeric: true),
  ]
  live table = data_table.table(Measure.all.map(it => line_for(it)), line => line.measure, @columns)

  if not proposal.is_changed {
    <p class="advice">
      "Redraw the border until all seven terms under the map are met. "
      "Pick a country and drag across the map, or pick "
      <b>"Hand over"</b>
      " and click an enclave."
    </p>
  }
  <data_table.Table class="passing" table={@table} label="What passes each way" cards={false}>
    view cell(line, field) {
      most = max(line.to_aldory, line.to_brevia)
      match field {
        "to_aldory" => <Share country={:aldory} amount={line.to_aldory} most={most}/>
        "to_brevia" => <Share country={:brevia} amount={line.to_brevia} most={most}/>
        else => "{@table.cell_text(line, field)}"
      }
    }
  </data_table.Table>
  <div class="outcomes">
    for country in Country.all { <Outcome country={country}/> }
  </div>
}

view Share(country: Country, amount: Int, most: Int) {
  <span class="share of-{country.name}">
    {amount.with_commas()}
    <span class="bar" style.width="{100 * amount / max(most, 1)}%"></span>
  </span>
}

view Outcome(country: Country) {
  live gained = proposal.sheet.villages_passing_to(country, proposal.owners)

  <section class="outcome of-{country.name}">
    <h3><span class="swatch"></span>{country.title}</h3>
    <dl>
      for measure in Measure.all {
        account = proposal.accounts.of(measure).side(country)
        <dt>{amounts.measure_title(measure)}</dt>
        <dd>
          if account.after != account.before {
            <span class="muted">"{account.before.with_commas()} → "</span>
          }
          {account.after.with_commas()}
        </dd>
      }
    </dl>
    <p>
      if @gained.is_empty() {
        "Gains no town or village."
      } else {
        "Gains {amounts.listed(@gained)}."
      }
    </p>
  </section>
}
