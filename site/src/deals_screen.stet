// A person's ledger: each deal that they're in, and what's still to be settled.
import fields
import locale
import extra/data_table
import ../../share/money { currency, Money }
import ../../src/ledger { Entry }
import ../../src/listing { Side }
import ./figures { Amount }
import ./layout { Empty }
import ./shell { Shell }
import ./writing { isolated }

// An entry, flattened so that the table can sort and search it.
data Row {
  id: Text,
  destination: Text,
  made_at: Moment,
  seller: Text,
  pays: Money?,
  buyer: Text,
  collects: Money?,
  commission: Money?,
  status: Text,
  has_news: Bool,
}

Row is fields.Fields

view DealsScreen() at "/deals" in Shell {
  live entries = await Server.ledger.entries()

  <title>"Deals"</title>
  <hgroup>
    <h1>"Deals"</h1>
    <p>"Your own part of each offer that was accepted."</p>
  </hgroup>
  if @entries.is_empty() {
    <Empty title="No deals yet">
      <p>"A deal is listed here when you buy or sell space, or it's sold through you."</p>
    </Empty>
  } else {
    <Totals entries={@entries}/>
    <Ledger rows={@entries.map(as_row)}/>
  }
}

view Totals(entries: [Entry]) {
  to_collect = entries.filter(it => it.is_owed).sum(it => price_of(it.part.sold) else 0)
  to_pay = entries.filter(it => it.owes).sum(it => price_of(it.part.bought) else 0)
  earned = entries.sum(it => it.part.commission)

  <dl class="stats">
    <div><dt>"Still to collect"</dt><dd><Amount value={to_collect}/></dd></div>
    <div><dt>"Still to pay"</dt><dd><Amount value={to_pay}/></dd></div>
    <div><dt>"Your commissions"</dt><dd><Amount value={earned}/></dd></div>
  </dl>
}

view Ledger(rows: List<Row>) {
  live columns = [
    data_table.column("destination", "Destination", cell_class: "destination"),
    data_table.column("made_at", "Accepted", searchable: false),
    data_table.column("seller", "From"),
    data_table.column("pays", "You pay", numeric: true),
    data_table.column("buyer", "To"),
    data_table.column("collects", "You collect", numeric: true),
    data_table.column("commission", "Commission", numeric: true),
    data_table.column("status", "Status", filter: true),
  ]
  live table = data_table.table(rows, row => row.id, @columns)

  <data_table.Toolbar table={@table}/>
  <data_table.Table table={@table} label="Deals">
    view cell(row, field) {
      match field {
        "destination" => {
          <a class="row-link" href="/offers/{row.id}">{isolated(row.destination)}</a>
          if row.has_news { <span class="badge primary news">"New"</span> }
        }
        "made_at" => "{locale.moment_date(row.made_at)}"
        "seller" => "{isolated(row.seller)}"
        "buyer" => "{isolated(row.buyer)}"
        "pays" => <Figure value={row.pays}/>
        "collects" => <Figure value={row.collects}/>
        "commission" => <Figure value={row.commission}/>
        "status" => <span
          class="status"
          class.success={row.status == settled}
          class.warning={row.status != settled}
        >
          {row.status}
        </span>
        else => "{@table.cell_text(row, field)}"
      }
    }
  </data_table.Table>
  <data_table.Footer table={@table}/>
}

view Figure(value: Money?) {
  if value is some(amount) { <Amount value={amount}/> }
}

fn as_row(entry: Entry) -> Row {
  part = entry.part
  Row {
    id: entry.id,
    destination: entry.space.destination,
    made_at: part.made_at,
    seller: part.bought?.neighbor.name else "",
    pays: price_of(part.bought),
    buyer: part.sold?.neighbor.name else "",
    collects: price_of(part.sold),
    commission: if part.commission > 0 { part.commission } else { none },
    status: status(entry.owes, entry.is_owed),
    has_news: entry.has_news,
  }
}

fn price_of(side: Side?) -> Money? { (try side).price }

const settled = "Settled"

table status(owes: Bool, is_owed: Bool) -> Str {
  true  | true  => "To collect and pay"
  true  | false => "To pay"
  false | true  => "To collect"
  false | false => settled
}
