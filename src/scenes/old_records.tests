// Folders whose record.json lacks something that's saved today.
import server/scenarios { read_file, write_file }
import ../helpers { september }
import ./setup { add_replies, after_a_move_up, round_on, with_courses, write_places }

test "in a folder from before drops, a decline that was recorded late goes by its date"
    with scenarios {
  after_a_move_up(() => {
    write_places("MED,merit,1\nLAW,merit,0\nECO,merit,0")
    expect round_on(11).contains("1 lapsed offer, 0 new offers")
    day = each(10, 11)
    add_replies("A,{september(day)},decline,MED")
    expect round_on(12).ends_with("Saved in round-4.\n")

    saved = read_file("uni/round-4/record.json") else panic("the round was saved")
    earlier = saved.replace(`,"silence":"excused"`, "")
    expect not earlier.contains("silence")
    write_file("uni/round-4/record.json", earlier)
    expect round_on(13, "--drop-silent").lines().has("Dropped: 1 applicant.") == (day == 11)
  })
}

// This is from before `letters` and `declined_after_lapse`. U1 let MED lapse and then declined PHM
// in time, while U2 declined PHM in time and then let BCH lapse. Both were dropped.
const dropped_after_declining: [u8] = embed "../../test/dropped_after_declining.json"

test "in mid-season, a drop is cancelled if a later offer had been declined in time"
    with scenarios {
  with_courses("MED PHM BCH", "U1,Ada,90,,,,MED; PHM; BCH\nU2,Bola,80,,,,PHM; BCH; MED\n", () => {
    write_file("uni/round-4/record.json", dropped_after_declining)
    add_replies("U2,2026-09-02,decline,PHM\nU1,2026-09-10,decline,PHM")
    expect round_on(13, "--drop-silent --dry-run").lines() == [
      "Round 5, 13 September 2026: 0 replies, 0 lapsed offers, 1 new offer, 0 moves up.",
      "",
      "U1: offered Biochemistry (BCH) in the merit category.",
      "",
      "That was a dry run, so nothing was saved.",
    ]
  })
}
