// Reads the tickets' file. Unlike in the works', a quoted cell may have several lines, and the list
// of bad rows stops at one that can't be split into the header's cells.
import csv
import ./csv_rows { BadRow, Header }
import ./estate { Estate }
import ./ledger { Ledger }
import ./naming { name_key }
import ./refusal { Refusal }
import ./stray_quotes
import ./ticket_cells { TicketCells }
import ./tickets { Ticket, are_in_order }

// `merged_rows` is the number of ticket rows less the number of tickets.
pub data TicketFile { tickets: List<Ticket>, merged_rows: Size }

// Returns one ticket for each id, in order of date and then id, so that nothing later depends on
// the order of the rows. Their total cost is known to fit in an Hkd.
pub fn parse(text: Str, built: Estate) -> TicketFile {
  claim if succeeds { are_in_order(result.tickets) }
  claim if succeeds { result.tickets.all_distinct(ticket => name_key(ticket.id)) }

  var merged = Ledger(), messages = List<Text>()
  each_row(csv_rows.without_marks_before_quotes(text), built, (header, line, cells) => {
    {
      if stray_quotes.hide_a_ticket(cells, header.names, built) {
        fail BadRow { reason: "a quoted cell runs on into another ticket's row" }
      }

      merged.add(TicketCells.read(header, cells), line, built)
    } catch bad {
      messages.push(bad.on_line(line))
    }
  }) catch csv.ParseError(e) {
    messages.push("{e}")
  }

  if not messages.is_empty() { fail Refusal { messages } }
  var tickets = merged.tickets()
  tickets.sort_by(ticket => (ticket.reported, ticket.id[..]))
  TicketFile { tickets, merged_rows: merged.merged_rows }
}

// `csv.named_reader` won't do, since it refuses a repeated heading even on an ignored column.
fn each_row(text: Str, built: Estate, handle: fn(Header, Int, [Text])) {
  var reader = csv.reader(text, ',')
  if not reader.next() { fail csv_rows.missing_columns(ticket_cells.columns) }
  header = csv_rows.read_header(reader.row, reader.line, ticket_cells.columns, built)
  if stray_quotes.hide_a_ticket(reader.row, header.names, built) {
    fail Refusal("a quoted cell in the header runs on into a ticket's row")
  }

  while reader.next() {
    if reader.row.size != header.names.size {
      fail csv.ParseError { line: reader.line, kind: :wrong_cell_count }
    }

    if csv_rows.is_blank_row(reader.row) { continue }
    handle(header, reader.line, reader.row)
  }
}
