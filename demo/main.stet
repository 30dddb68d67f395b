// A morning in the life of a minibus crew's card.

import tapcard { Folder, Receipt, Tap, counter, cyclic, fixed }
import tapcard/chip { Chip, Geometry }
import tapcard/simulated { Card }

const record_size = 16
const allowance = 6

fn crew_folders() -> List<Folder> {
  [
    Folder { name: "route", files: [fixed("stops", records: 20, record_size)] },
    Folder { name: "vehicle", files: [cyclic("checks", records: 3, record_size)] },
    Folder { name: "trips", files: [counter("today")] },
  ]
}

fn as_record(text: Str) -> Text { text.pad_end(record_size) }

type Job = count_trip | log_check(Text) | replace_route

fn Job.title(self) -> Text {
  match self {
    :count_trip => "Count a trip"
    :log_check(finding) => "Log '{finding}' and count a trip"
    :replace_route => "Replace the whole route"
  }
}

fn Job.perform(self, edit tap: Tap) {
  match self {
    :count_trip => tap.add("trips/today", 1)
    :log_check(finding) => {
      tap.append("vehicle/checks", as_record(finding))
      tap.add("trips/today", 1)
    }
    :replace_route => for stop in 0..20 { tap.write("route/stops", stop, as_record("Stop {stop}")) }
  }
}

// Makes one update, and prints what it cost and what the next reader would see.
fn tap_card(edit card: Card, job: Job) {
  outcome = with Chip = edit card {
    describe(tapcard.update(allowance, (edit tap) => job.perform(edit tap))) catch e { "{e}" }
  }

  card.present()
  contents = with Chip = edit card { tapcard.inspect(tap => summarize(tap)) }
  Console.print("{job.title()}\n  {outcome}\n  now: {contents}")
}

// Tries the job on a copy of the card, to count its reads.
fn reads_for(card: Card, job: Job) -> Size {
  var stand_in = copy card
  _ = with Chip = edit stand_in {
    tapcard.update(allowance, (edit tap) => job.perform(edit tap))
  }

  stand_in.reads - card.reads
}

fn describe(receipt: Receipt) -> Text {
  ways = receipt.staging.map((path, staging) => "{path} by {staging.name.replace("_", " ")}")
  "{receipt.writes.with_noun("write", "writes")}: {ways.join(", ")}"
}

fn summarize(tap: Tap) -> Text {
  checks = tap.records("vehicle/checks").map(record => record.trim().utf8_lossy())
  "trips {tap.count("trips/today")}, checks [{checks.join(", ")}]"
}

fn main() {
  var card = Card.new(Geometry { page_size: 32, page_count: 32 })
  space = with Chip = edit card { tapcard.format(crew_folders(), spare_pages: allowance - 1) }
  Console.print("A 1 KB card: {space.file_bytes} bytes of files, {space.spare_pages} spare pages")

  tap_card(edit card, :count_trip)
  for finding in ["tyres ok", "brakes ok", "lamp out"] { tap_card(edit card, :log_check(finding)) }

  // A tap's reads all come first, so the card leaves during the first of this one's two writes.
  card.pull_after(reads_for(card, :log_check("lamp mended")), :noise(1))
  tap_card(edit card, :log_check("lamp mended"))
  tap_card(edit card, :log_check("lamp mended"))
  tap_card(edit card, :replace_route)
}
