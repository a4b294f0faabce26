// Fills the books from the bookkeeper's files: JSON for the regions, and CSV for the rest.
//
// Each function stops at the first record that it can't use. The records before that one have been
// added by then, so don't report on those books.

pub module

import csv { Csv }
import json
import time { Date }
import ./books { Books, Problem }
import ./records { Channel, Goods, Presence, Reference, Refund, Sale, looks_empty, trim_unseen }
import ./region { Region }
import ./threshold { Amount }

pub data InvalidInput { message: Text }

InvalidInput is Shown {
  fn text(self) -> Text { @message }
}

pub fn add_regions(edit books: Books, text: Str) fails InvalidInput {
  // This is strict, since a misspelled rule would otherwise take its default unnoticed.
  regions = json.decode_strict<List<Region>>(text) catch e { fail InvalidInput { message: "{e}" } }
  for region in take regions {
    books.add_region(region) catch e { fail InvalidInput { message: "{e}" } }
  }
}

pub fn add_orders(edit books: Books, text: Str) fails InvalidInput {
  each_row<Sale>(text, [], sale => books.add_sale(sale))
}

pub fn add_refunds(edit books: Books, text: Str) fails InvalidInput {
  each_row<RefundRow>(text, ["channel", "parcel", "goods"], row => books.add_refund(row.refund()))
}

// The reader only leaves out a cell that's empty, so these also take one that just looks it.
data RefundRow {
  order: Reference,
  channel: ChannelCell?,
  parcel: Text?,
  goods: Text?,
  date: Date,
  amount: Amount,
}

RefundRow is Csv

fn RefundRow.refund(take self) -> Refund {
  Refund {
    order: @order,
    channel: @channel?.channel,
    parcel: Reference.read(@parcel else ""),
    goods: Goods.read(@goods else ""),
    date: @date,
    amount: @amount,
  }
}

data ChannelCell { channel: Channel? }

ChannelCell is Shown {
  fn text(self) -> Text { @channel?.name else "" }
}

ChannelCell is FromText {
  misfit = "must be one of the allowed values (direct, marketplace)"
  fn read(text: Str) -> ChannelCell? {
    ChannelCell { channel: if looks_empty(text) { none } else { try Channel.from_name(text) } }
  }
}

pub fn add_presences(edit books: Books, text: Str) fails InvalidInput {
  each_row<Presence>(text, [], presence => books.add_presence(presence))
}

fn each_row<T: Csv + Owned>(text: Str, optional_columns: [Str], add: fn(take T) fails Problem)
    fails InvalidInput {
  columns = csv.column_names<T>()

  // Trimming is slow, above all when a column is missing, so it's skipped if it can't be needed.
  trim_cells = text.has(' ') or text.has('\t')
  options = csv.RecordOptions { allow_missing: optional_columns, trim_cells }
  {
    tidied = with_tidy_header(text, columns)
    var reader = csv.named_reader(if tidied is some(changed) { changed[..] } else { text }, ',')

    // Otherwise an empty file, or one record with no header, would pass for having no records.
    for column in columns {
      if not reader.names.has(column) and not optional_columns.has(column) {
        fail InvalidInput { message: "the first row has no column named {column}" }
      }
    }

    while reader.next() {
      if reader.row.all(cell => looks_empty(cell)) { continue }
      if reader.get("amount") is some(cell) and could_be_thousands(cell) {
        fail InvalidInput {
          message: "amount: must be a number with at most 2 decimal places, on line {reader.line}",
        }
      }

      add(reader.decode<T>(options)) catch Problem(problem) {
        fail InvalidInput { message: "{problem}, on line {reader.line}" }
      }
    }
  } catch e {
    fail InvalidInput { message: "{e}" }
  }
}

// Spells `columns` as the records do, and numbers the other columns, since the reader refuses a
// name that's there twice. Those keep their line breaks, so that every row stays on its line.
// Returns none if the header is tidy already, which saves copying the file.
fn with_tidy_header(text: Str, columns: [Text]) -> Text? fails csv.ParseError {
  var header = csv.reader(text, ','), changes = List<csv.Change>()
  if not header.next() { return none }
  for at, heading in header.row {
    name = trim_unseen(heading).lower_ascii()
    tidy = if columns.has(name) { name } else { "{at} {heading}" }
    if tidy != heading { changes.push(:set(header.row_number, at, tidy)) }
  }

  if changes.is_empty() { return none }
  csv.with_changes(text, csv.Writer.for_programs(','), changes) catch csv.MissingRow(_) {
    panic("the header was just read")
  }
}

// Money would read 61.000 as 61.00, but in many currencies it's written for sixty-one thousand.
fn could_be_thousands(amount: Str) -> Bool {
  (_, decimals) = amount.trim().cut('.')
  decimals?.size == 3
}
