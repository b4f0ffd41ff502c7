// The cells of one row of the tickets' file, and the ticket that they give.
import csv
import ./csv_rows { BadRow, Header, read_date, read_name, read_optional_cost, read_optional_date }
import ./estate { Estate, Flat }
import ./naming { name_key }
import ./tickets { Ticket }

pub data TicketCells {
  id: Text,
  reported: Text,
  tower: Text,
  floor: Text,
  flat: Text,
  problem: Text,
  repaired: Text,
  cost: Text,
}

TicketCells is csv.Csv

pub const columns: List<Text> = csv.column_names<TicketCells>()

pub fn TicketCells.read(header: Header, cells: [Text]) -> TicketCells {
  TicketCells {
    id: header.name_cell(cells, "id"),
    reported: header.cell(cells, "reported"),
    tower: header.name_cell(cells, "tower"),
    floor: header.name_cell(cells, "floor"),
    flat: header.name_cell(cells, "flat"),
    problem: header.name_cell(cells, "problem"),
    repaired: header.cell(cells, "repaired"),
    cost: header.cell(cells, "cost"),
  }
}

pub fn TicketCells.ticket(self, built: Estate) -> Ticket {
  ticket = Ticket {
    id: read_name("id", @id),
    reported: read_date("reported", @reported),
    flat: @find_flat(built),
    problem: name_key(read_name("problem", @problem)),
    repaired: read_optional_date("repaired", @repaired),
    cost: read_optional_cost(@cost),
  }

  if ticket.repaired is some(repaired) and repaired < ticket.reported {
    fail BadRow { reason: "it was repaired before it was reported" }
  }

  ticket
}

fn TicketCells.find_flat(self, built: Estate) -> Flat {
  // A ticket is put where the layout has its tower, floor and flat.
  claim if succeeds {
    built.tower_names.find(@tower) == result.tower
      and built.towers[result.tower].floors.find(@floor) == result.level
      and built.towers[result.tower].columns.find(@flat) == result.column
  }

  index = csv_rows.find_tower(built, @tower)
  tower = built.towers[index]
  level = csv_rows.find_level(tower, @floor)
  if tower.columns.find(@flat) is some(column) and tower.has_flat(level, column) {
    return Flat { tower: index, level, column }
  }

  fail BadRow { reason: "{tower.name} has no flat \"{@flat}\" on floor {@floor}" }
}
