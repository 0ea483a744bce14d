// The equipment list, to read or to download.
import browser
import csv
import fields
import icons { Icon }
import extra/data_table
import ../rules/parts { Hundredths, Part }
import ../state
import ../views/numbers { euros }

data Line { id: Int, item: Text, units: Int, size: Text, kilowatts: Hundredths, cost: Int }
pub Line is fields.Fields

fn line_for(part: Part) -> Line {
  Line {
    id: part.id,
    item: if part.is_on { part.model.title } else { "{part.model.title} (off)" },
    units: part.units,
    size: size_of(part),
    kilowatts: if part.is_on {
      Hundredths.units(part.figures.kilowatts.units * part.units)
    } else {
      0
    },
    cost: part.figures.price * part.units,
  }
}

fn size_of(part: Part) -> Text {
  one = part.figures
  match part.model.kind {
    :tanks => "{one.volume} m³"
    :screen => "{one.flow} m³/h, {one.rating} kg of solids a day"
    :biofilter => "{one.flow} m³/h, {one.rating} kg of ammonia a day"
    :oxygen => "{one.flow} m³/h, {one.rating} kg of oxygen a day"
    :pump => "{one.flow} m³/h with no lift, stalls at {one.head} m"
    :exchange => "{one.flow} m³/h of new water"
  }
}

fn download(lines: [Line]) {
  var sheet = csv.Writer.for_people(',')
  sheet.write_row(["Equipment", "Number", "Size of each", "Power (kW)", "Cost (EUR)"])
  for line in lines {
    sheet.write_row([line.item, "{line.units}", line.size, "{line.kilowatts}", "{line.cost}"])
  }

  // Excel needs the mark at the start to read this as UTF-8.
  Files.download(File(["\u{feff}{sheet.take_text()}"], "equipment.csv"))
}

pub view Equipment() {
  live lines = state.current.parts.map(line_for)
  live columns = [
    data_table.column("item", "Equipment"),
    data_table.column("units", "Number", numeric: true),
    data_table.column("size", "Size of each", sortable: false),
    data_table.column("kilowatts", "Power", numeric: true),
    data_table.column("cost", "Cost", numeric: true),
  ]
  live table = data_table.table(@lines, line => "{line.id}", @columns)

  <data_table.Table table={@table} label="Equipment list">
    view cell(line, field) {
      match field {
        "kilowatts" => "{line.kilowatts} kW"
        "cost" => "{euros(line.cost)}"
        else => "{@table.cell_text(line, field)}"
      }
    }
  </data_table.Table>
  <div class="row">
    <strong id="totals">
      "In all, {euros(@lines.sum(line => line.cost))} and {@lines.sum(line => line.kilowatts)} kW."
    </strong>
    <span class="muted">"Pipes and building work aren't priced."</span>
    <button class="end" on.click={download(@lines)}>
      <Icon name={icons.download}/>"Download as CSV"
    </button>
  </div>
}
