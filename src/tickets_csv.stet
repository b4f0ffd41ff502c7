// Reads the tickets' file. Unlike in the works', a quoted cell may have several lines, and the list
// of bad rows stops at one that can't be split into the header's cells.
import csv
import time { Date }
import ./csv_rows { BadRow, Header }
import ./estate { Estate }
import ./ledger { Ledger }
import ./naming { name_key }
import ./refusal { Refusal }
import ./stray_quotes
import ./ticket_cells { TicketCells }
import ./tickets { Ticket, are_in_order }

// `merged_rows` is the number of ticket rows less the number of tickets.
pub data TicketFile { tickets: List<Ticket>, merged_rows: Size }

data FirstRow { line: Int, row: TicketCells }

// Returns one ticket for each id, in order of date and then id, so that nothing later depends on
// the order of the rows. Their total cost is known to fit in an Hkd.
pub fn parse(text: Str, built: Estate) -> TicketFile {
  claim if succeeds { are_in_order(result.tickets) }
  claim if succeeds { result.tickets.all_distinct(ticket => name_key(ticket.id)) }

  var merged = Ledger(), first_rows = Map<Text, FirstRow>(), messages = List<Text>()
  each_row(csv_rows.without_marks_before_quotes(text), built, (header, line, cells) => {
    row = TicketCells.read(header, cells)
    {
      if stray_quotes.hide_a_ticket(cells, header.names, built) {
        fail BadRow { reason: "a quoted cell runs on into another ticket's row" }
      }

      // Even a bad first row is kept, so that the rows that differ from it are listed too.
      key = name_key(row.id)
      first = first_rows.get_or_insert(key, FirstRow { line, row })
      ticket = row.ticket(built)
      differing = differing_columns(row, first.row)
      if not differing.is_empty() { fail disagreement(ticket.id, first.line, differing) }

      merged.add(ticket, line)
    } catch bad {
      messages.push(bad.on_line(line))
    }
  }) catch csv.ParseError(e) {
    messages.push("{e}")
  }

  if not messages.is_empty() { fail Refusal { messages } }
  var tickets = merged.tickets()
  tickets.sort_by(ticket => (ticket.reported, ticket.id[..]))
  TicketFile { tickets, merged_rows: merged.merged_rows }
}

// Of the columns that all of a ticket's rows have to agree on, returns those that differ.
fn differing_columns(row: TicketCells, first: TicketCells) -> List<Text> {
  var columns = List<Text>()
  if Date.read(row.reported) != Date.read(first.reported) { columns.push("reported") }
  if not is_same_name(row.tower, first.tower) { columns.push("tower") }
  if not is_same_name(row.floor, first.floor) { columns.push("floor") }
  if not is_same_name(row.flat, first.flat) { columns.push("flat") }
  if not is_same_name(row.problem, first.problem) { columns.push("problem") }
  columns
}

// Most are spelled alike, and then it's quicker not to make their keys.
fn is_same_name(a: Str, b: Str) -> Bool { a == b or name_key(a) == name_key(b) }

pub fn disagreement(id: Str, earlier_line: Int, columns: [Text]) -> BadRow {
  names = columns.map(column => "\"{column}\"").join(" and ")
  BadRow { reason: "{id} is also on line {earlier_line}, with a different {names}" }
}

// `csv.named_reader` won't do, since it refuses a repeated heading even on an ignored column.
fn each_row(text: Str, built: Estate, handle: fn(Header, Int, [Text])) {
  var reader = csv.reader(text, ',')
  if not reader.next() { fail csv_rows.missing_columns(ticket_cells.columns) }
  header = csv_rows.read_header(reader.row, reader.line, ticket_cells.columns, built)
  if stray_quotes.hide_a_ticket(reader.row, header.names, built) {
    fail Refusal("a quoted cell in the header runs on into a ticket's row")
  }

  while reader.next() {
    if reader.row.size != header.names.size {
      fail csv.ParseError { line: reader.line, kind: :wrong_cell_count }
    }

    if csv_rows.is_blank_row(reader.row) { continue }
    handle(header, reader.line, reader.row)
  }
}
