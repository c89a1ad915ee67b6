// The partlife command. Only this module reads or prints anything.
import cli
import io
import system
import time
import ./listings
import ./lives { History }
import ./parse
import ./report
import ./survival { Percent }
import ./wear { Repeats }

// Works out how long parts last, from a workshop's records in a CSV file (- for standard input).
// check has no note for the hours of a fitting or removal without a reading of its own, since lives
// marks those as estimated or unknown, nor for the repair of a part that was removed as failed.
type Command =
  | report(file: cli.FileOrDash, ReportOptions)  // report how long parts last
  | check(file: cli.FileOrDash)                  // list what was inferred or set aside
  | lives(file: cli.FileOrDash)                  // list every life, as CSV
  | curves(file: cli.FileOrDash)                 // list the steps of each survival curve, as CSV
  | part(file: cli.FileOrDash, name: Text)       // show where one part has been

data ReportOptions {
  risk: Percent = 10,    // the share of parts that may fail before they're replaced
  repeats: Repeats = 3,  // the fewest failures of one kind of part that can flag a device
  until: time.Date?,     // list the parts due by this date, if each device keeps its average pace
}

Command is cli.Cli

ReportOptions is cli.Cli {
  risk as "--risk PERCENT", repeats as "--repeats N", until as "--by DATE"
}

const bad_records: u8 = 1
const bad_option: u8 = 2
const cannot_read: u8 = 2
const cannot_write: u8 = 3

data Stop { exit_code: u8, messages: List<Text> }

fn load(file: cli.FileOrDash) -> History {
  bytes = io.reader_or_stdin(file.path()).read_all() catch e {
    fail Stop { exit_code: cannot_read, messages: ["{e}"] }
  }

  text = bytes.utf8()
    else fail Stop { exit_code: bad_records, messages: ["the records aren't UTF-8 text"] }

  var book = parse.logbook(text) catch e {
    messages = e.mistakes.map(mistake => "line {mistake.line}: {mistake.text}")
    fail Stop { exit_code: bad_records, messages }
  }

  book.note_future_dates(time.date(Clock.now()))
  lives.rebuild(book)
}

fn report_on(history: History, options: ReportOptions) -> Text {
  if (options.until, history.last_date) is (some(until), some(last_date)) and until < last_date {
    message = "--by can't be before the last record, {last_date}"
    fail Stop { exit_code: bad_option, messages: [message] }
  }

  report.report(history, options.risk, options.repeats, options.until)
}

fn run(command: Command) {
  output = match command {
    :report(file, options) => report_on(load(file), options)
    :check(file) => listings.notes(load(file))
    :lives(file) => listings.lives_csv(load(file))
    :curves(file) => listings.curves_csv(load(file))
    :part(file, name) => listings.part_story(load(file), name) else fail Stop {
      exit_code: bad_records,
      messages: ["no device has held a part named {name}"],
    }
  }

  io.with_stdout(add => add(output)) catch e {
    fail Stop { exit_code: cannot_write, messages: ["the output is incomplete: {e}"] }
  }
}

fn main() -> u8 {
  command = cli.read<Command>("partlife") catch e { return cli.report(e) }
  run(command) catch stop {
    for message in stop.messages { Log.line("partlife: {system.unquoted_line(message)}") }
    return stop.exit_code
  }

  0
}
