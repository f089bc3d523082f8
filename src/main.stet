// The offers command. It exits with 1 if the office has something to put right, with 2 for a wrong
// command line, and with 3 if a file couldn't be read or written.
import cli
import io
import time { Date }
import ./correspondence
import ./explanation
import ./letters
import ./office { Paper }
import ./replies_file
import ./reports
import ./round { Dates }
import ./sheet { Mistakes }

// Runs a university's rounds of admission offers. FOLDER holds courses.csv, places.csv,
// applicants.csv and replies.csv.
type Command =
  | round(folder: cli.File, RoundOptions)  // apply the new replies, and make the next offers
  | cutoffs(folder: cli.File)              // print the current cutoff scores
  | explain(folder: cli.File, id: Text)    // tell an applicant where they stand, and why

data RoundOptions {
  reply_by: Date,     // the last day to answer this round's offers
  date: Date?,        // the day of this round, if it isn't today
  dry_run: Bool,      // show what would happen, and save nothing
  drop_silent: Bool,  // drop those who have let an offer lapse, and hold no other
}

Command is cli.Cli

RoundOptions is cli.Cli { reply_by as "--reply-by DATE", date as "--date DATE" }

// Whatever the command, a record is only saved if it follows by the rules from what was just read.
claim before office.save_round(_, now, _) {
  last office.read_record returned was
    and last office.read_intake returned intake
    and last replies_file.read_new_replies returned replies
    and last dates_of returned dates
    and last cli.read<Command>(_, _, _, _, _) returned :round(_, options)
    and now.follows_from(was, intake, replies, dates, options.drop_silent)
    and now.rounds.size == was.rounds.size + 1
}

claim never uses files except [files.read, io.lock, office.save_round, office.mark_latest_round]

fn dates_of(options: RoundOptions) -> Dates {
  real_today = time.date(Clock.now() + 1h)  // Nigeria is an hour ahead of UTC all year.
  today = options.date else real_today

  // A round in the future would end offers whose holders still have time to answer.
  if today > real_today and not options.dry_run {
    fail sheet.mistake("only a dry run can be dated after today, which is {real_today}")
  }

  if options.reply_by < today {
    fail sheet.mistake("--reply-by is before the round's date, {today}")
  }

  Dates { today, reply_by: options.reply_by }
}

fn run_round(folder: Path, options: RoundOptions) -> Text {
  // A dry run changes no file.
  claim if options.dry_run {
    office.save_round never called and office.mark_latest_round never called
  }

  _lock = io.lock("{folder}/")
  dates = dates_of(options)
  intake = office.read_intake(folder)
  var record = office.read_record(folder)
  replies_csv = office.read_file(folder, "replies.csv")
  replies = replies_file.read_new_replies(replies_csv, intake, record, dates.today)
  is_added = record.add_round(intake, replies, dates, options.drop_silent)
  standings = record.ranked_standings(intake)
  doubts = reports.doubts(intake, standings)
  if not is_added {
    if not options.dry_run { office.mark_latest_round(folder, record) }
    return "There are no new replies, lapses or offers, so no round was added.\n{doubts}"
  }

  number = record.rounds.size
  latest = record.rounds.last() else panic("a round was just added")
  summary = reports.summary(intake, standings, number, latest)
    + reports.rows_to_delete(correspondence.replies_counting_again(record.rounds))
    + doubts
  changes = reports.changes(intake, latest.events)
  if options.dry_run {
    return "{summary}\n{changes}\nThat was a dry run, so nothing was saved.\n"
  }

  letterhead = office.read_optional_file(folder, "letterhead.txt") else ""
  office.save_round(folder, record, [
    Paper { name: "letters.txt", text: letters.write_all(intake, standings, latest, letterhead) },
    Paper { name: "changes.txt", text: "{summary}\n{changes}" },
    Paper { name: "offers.csv", text: reports.offers_csv(intake, standings) },
    Paper { name: "cutoffs.csv", text: reports.cutoffs_csv(intake, standings, latest.date) },
  ])
  office.mark_latest_round(folder, record)
  "{summary}Saved in {office.round_name(number)}.\n"
}

fn show_cutoffs(folder: Path) -> Text {
  _lock = io.lock("{folder}/", shared: true)
  intake = office.read_intake(folder)
  record = office.read_record(folder)
  cutoffs = reports.cutoffs_table(intake, record.ranked_standings(intake), record.latest_date())
  "{reports.as_of(record)}\n\n{cutoffs}"
}

fn explain(folder: Path, typed_id: Str) -> Text {
  _lock = io.lock("{folder}/", shared: true)
  intake = office.read_intake(folder)
  id = typed_id.trim().upper_ascii()
  rank = intake.applicants.find_where(applicant => applicant.id == id)
    else fail sheet.mistake("{id} isn't in applicants.csv")
  explanation.explain(intake, office.read_record(folder), rank)
}

fn run(command: Command) {
  io.write_stdout(match command {
    :round(folder, options) => run_round(folder.path(), options)
    :cutoffs(folder) => show_cutoffs(folder.path())
    :explain(folder, id) => explain(folder.path(), id)
  })
}

pub fn main() -> u8 {
  command = cli.read<Command>("offers") catch e { return cli.report(e) }
  run(command) catch e {
    match e {
      Mistakes(mistakes) => {
        for message in mistakes.messages { io.print_error("offers: {message}") }
        return 1
      }
      else => return io.report(3, "offers: {e}")
    }
  }

  0
}
