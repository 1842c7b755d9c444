// The seller's table of their items. What may remain comes first, since that needs attention.
import extra/data_table { FilterOption }
import ../../share/sale_heading { SaleHeading }
import ../../src/overview { Line, Overview, Prospect }
import ./staff_tools { HiddenBadge }
import ./words

pub view ItemTable(page: Overview) {
  live options =
    Prospect.all.map(it => FilterOption { value: it.name, label: label(it, page.sale) })
  live columns = [
    data_table.column("title", "Item", cell_class: "wrap"),
    data_table.column("prospect", "Status", options: @options, cell_class: "card-top"),
    data_table.column("price_today", "Today"),
    data_table.column("price", "Final price"),
    data_table.column("day", "Outlook", also_shows: ["buyer"]),
  ]
  live table = data_table.table(page.lines, line => line.id, @columns, default_sort: "prospect")

  <div class="stack">
    <div class="row">
      <data_table.Search table={@table}/>
      <data_table.Filter table={@table} field="prospect"/>
    </div>
    <data_table.Table table={@table} label="Your items">
      view cell(line, field) { <Cell line={line} field={field} sale={page.sale}/> }
    </data_table.Table>
    <data_table.Footer table={@table}/>
  </div>
}

view Cell(line: Line, field: Str, sale: SaleHeading) {
  match field {
    "title" => {
      <a href="/items/{line.id}">{line.title}</a>
      if line.is_hidden { " " <HiddenBadge/> }
    }
    "prospect" => <span
      class="badge"
      class.success={line.prospect is :sold}
      class.warning={line.prospect is :promised}
    >
      {label(line.prospect, sale)}
    </span>
    "price_today" => if line.price_today is some(price) { "{words.money(price, sale.currency)}" }
    "price" => "{words.money(line.price, sale.currency)}"
    else => "{outlook(line, sale)}"
  }
}

pub fn label(prospect: Prospect, sale: SaleHeading) -> Text {
  match prospect {
    :sold => "Sold"
    :promised => "Promised"
    :may_remain => if sale.is_over() { "Left over" } else { "May remain" }
  }
}

fn outlook(line: Line, sale: SaleHeading) -> Text {
  day = words.on_day(line.day, sale.today)
  promises = line.promises.with_noun("promise", "promises")
  match line.prospect {
    :sold => "Went to {line.buyer} {day}"
    :promised => "Goes {day} · {promises}"
    :may_remain if line.is_hidden and not sale.is_over() => "Not for sale"
    :may_remain if line.promises > 0 => "{promises} that the truck cuts off"
    :may_remain => if sale.is_over() { "No takers" } else { "No takers yet" }
  }
}
