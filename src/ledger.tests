// These tests draw a few rows with few ids, so that they often share an id, and sometimes disagree.
import random { Rng }
import ./fixtures { court, ticket_file, tickets_of }
import ./tickets_csv

fn pick(edit rng: Rng, choices: Str) -> Text {
  words = choices.split('|').list()
  words[rng.below(words.size)]
}

fn draw_rows(edit rng: Rng) -> List<Text> {
  List.filled_by(rng.below(7), _ => {
    id = pick(edit rng, "a|A|b|B|c")
    call = if rng.below(10) > 0 {
      "0 East 1 A damp"
    } else {
      pick(
        edit rng,
        "1 East 1 A damp|0 West 1 A damp|0 East 2 A damp|0 East 1 B damp|0 East 1 A lock",
      )
    }

    "{id} {call} {pick(edit rng, "-|-|-|3|3|4")} {pick(edit rng, "|||500|500.00|0")}"
  })
}

// A slow, plain model, which has to stay apart from `Ledger`. It returns none for a refused file.
fn modeled(rows: [Ticket]) -> List<Ticket>? {
  var merged = List<Ticket>()
  for row in rows {
    own = rows.filter(other => other.id.lower_ascii() == row.id.lower_ascii())
    if Set.of(own.map(each => (each.reported, each.flat, each.problem))).size > 1 { return none }
    repairs = own.filter_map(each => each.repaired)
    costs = own.filter_map(each => each.cost)
    if repairs.any(day => day != repairs[0]) or costs.any(cost => cost != costs[0]) { return none }
    id = own.map(each => each.id).sorted()[0]
    merged.push_unique(Ticket { ..row, id, repaired: repairs.last(), cost: costs.last() })
  }

  merged.sorted_by(ticket => (ticket.reported, ticket.id[..]))
}

fn parsed(rows: [Text]) -> tickets_csv.TicketFile? {
  tickets_csv.parse(ticket_file(rows), court()) catch _ { return none }
}

test "rows are merged or refused as in the model, whatever their order" (seed: u32) {
  var rng = random.new(seed)
  var rows = draw_rows(edit rng)
  expected = modeled(rows.map(row => tickets_of([row])[0]))
    .map(list => tickets_csv.TicketFile { tickets: list, merged_rows: rows.size - list.size })
  expect parsed(rows) == expected
  rng.shuffle(edit rows)
  expect parsed(rows) == expected
}

test "drawn rows are often merged, and often refused" {
  var rng = random.new(1)
  files = List.filled_by(100, _ => parsed(draw_rows(edit rng)))
  expect files.count(file => file is some(read) and read.merged_rows > 0) >= 20
  expect files.count(file => file is none) >= 20
}
