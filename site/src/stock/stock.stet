// Setting up the stall.
import fields
import icons { Icon }
import extra/data_table { column }
import widgets/toasts
import ../books/books
import ../drawing/cheese_art { Thumbnail, degrees_left }
import ../rules/cheese { Look }
import ../rules/quantities { Usd }
import ../rules/units { Unit }
import ../rules/wheel { Wheel }
import ../words { rate, show_grams, show_mass }
import ./settings { Settings }
import ./wheel_form { EditWheel, NewWheel }

data Row {
  id: Int,
  name: Text,
  look: Look,
  degrees: F64,
  price: Usd,
  cost: Usd,
  uncut: Int,
  pieces: Text,
}

Row is fields.Fields

fn row_of(id: Int, wheel: Wheel, unit: Unit) -> Row {
  Row {
    id,
    name: wheel.cheese.name,
    look: wheel.cheese.look,
    degrees: degrees_left(wheel),
    price: wheel.cheese.price_in(unit),
    cost: wheel.cheese.cost_in(unit),
    uncut: wheel.uncut,
    pieces: wheel.pieces.map(piece => show_mass(piece.cheese(), unit)).join(", "),
  }
}

pub view Stock() {
  var is_adding = false
  var editing: Int? = none

  <div class="screen">
    <header>
      <hgroup>
        <h2>"On the stall"</h2><p>"Everything here is kept in this browser, and nowhere else."</p>
      </hgroup>
      <button class="primary" on.click={@is_adding = true}>
        <Icon name={icons.plus}/>"Add a wheel"
      </button>
    </header>
    <div class="panel"><WheelTable on.open={@editing = value}/></div>
    <Settings/>
  </div>
  if @is_adding { <NewWheel on.close={@is_adding = false}/> }
  if @editing is some(id) and books.today.wheels.get(id) is some(wheel) {
    // The form saves the whole label, so it starts over if another tab changes that.
    <EditWheel key={(id, wheel.cheese)} id={id} wheel={wheel} on.close={@editing = none}/>
  }
}

view WheelTable(on.open: Int) {
  live columns = [
    column("name", "Cheese"),
    column("price", "Price"),
    column("cost", "Cost"),
    column("uncut", "Uncut"),
    column("pieces", "Precut pieces", sortable: false, cell_class: "wrap"),
    data_table.actions_column("Actions", width: 170),
  ]
  live rows = books.today.wheels.map((id, wheel) => row_of(id, wheel, books.unit))
  live table = data_table.table(@rows, row => "{row.id}", @columns)

  <data_table.Table
    table={@table}
    label="Wheels"
    empty="There are no wheels yet. Add your first one."
  >
    view cell(row, field) {
      match field {
        "name" => <span class="named">
          <Thumbnail look={row.look} degrees={row.degrees}/>{row.name}
        </span>
        "price" => "{rate(row.price, books.unit)}"
        "cost" => "{rate(row.cost, books.unit)}"
        "uncut" => "{show_grams(row.uncut, books.unit)}"
        "pieces" => if row.pieces.is_empty() { "None" } else { "{row.pieces}" }
        else => {
          <button class="small ghost" aria-label="Edit {row.name}" on.click={on.open(row.id)}>
            "Edit"
          </button>
          <button
            class="small ghost"
            aria-label="Remove {row.name}"
            on.click={remove(row.id, row.name)}
          >
            "Remove"
          </button>
        }
      }
    }
  </data_table.Table>
  if @table.page_count > 1 { <data_table.Footer table={@table}/> }
}

fn remove(id: Int, name: Str) {
  books.change("removing {name}", stall => stall.remove_wheel(id)) else return
  toasts.show("Removed {name}. Undo brings it back.")
}
