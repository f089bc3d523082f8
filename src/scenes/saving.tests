// Saving a round, and finding the latest one again.
import server/scenarios { check_all_or_nothing, check_concurrent, remove_file, run_command }
import server/scenarios { write_file }
import ./setup { after_a_week, example_applicants, refused, round_command, round_on, with_office }
import ./setup { write_applicants }

test "a lost or damaged record is never taken for a fresh start" with scenarios {
  after_a_week(() => {
    write_file("uni/latest-round.txt", "round-2\n")
    expect run_command(round_command(9)) == refused(
      "round-2/record.json is missing, and has to be put back: it holds the standing offers"
    )

    remove_file("uni/latest-round.txt")
    write_file("uni/round-1/record.json", `{}`)
    expect run_command(round_command(9)) == refused("round-1/record.json is another round's record")
    write_file("uni/round-1/record.json", `{"rounds":[`)
    expect run_command(round_command(9)).stderr
      .starts_with("offers: round-1/record.json is damaged")
  })
}

test "a round with nothing to offer doesn't stop the first real one" with scenarios {
  with_office(() => {
    write_applicants("")
    expect round_on(1).starts_with("There are no new replies")
    write_file("uni/applicants.csv", example_applicants)
    expect round_on(1).ends_with("Saved in round-1.\n")
  })
}

test "a folder that's only named like a round is ignored, but a damaged marker isn't"
    with scenarios {
  after_a_week(() => {
    write_file("uni/{each("round-07", "round-+7", "round-7 copy")}/notes.txt", "")
    expect round_on(9).ends_with("Saved in round-2.\n")
    write_file("uni/latest-round.txt", each("", "round-0"))
    expect run_command(round_command(9)) == refused("latest-round.txt doesn't name a round")
  })
}

table Concurrent | arguments: Text {
  round          | round_command(9)
  other_round    | round_command(10, reply_by: 20)
  dropping_round | round_command(9, "--drop-silent")
  cutoffs        | "cutoffs uni"
}

test "two commands at once act as if one ran after the other" (
  first: Concurrent,
  second: Concurrent,
) with scenarios {
  after_a_week(() => check_concurrent(first.arguments, second.arguments))
}

test "whatever fails, a round is saved whole or not at all" with scenarios {
  after_a_week(() => check_all_or_nothing(round_command(9), reads: [
    "cutoffs uni",
    round_command(9, "--dry-run"),
  ]))
}
