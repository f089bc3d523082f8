import ./helpers { merit, september }
import ./round { Change, Event }

const offer_of_law: Change =
  :offered(Offer { quota: merit("LAW"), status: :pending(september(30)) })

fn round_of(day: Int, change: Change) -> Round {
  Round { date: september(day), events: [Event { applicant: "ADA", change }] }
}

test "a course had been offered from the day of its first offer" {
  so_far = Correspondence([round_of(2, offer_of_law), round_of(9, offer_of_law)])
  day = each(1, 2, 8)
  expect so_far.had_offered("ADA", "LAW", september(day)) == (day >= 2)
  expect not so_far.had_offered("ADA", "MED", september(day))
}

test "a reply counts again just if it accepts a course that's offered again that day" {
  answer = each(Answer.accept("LAW"), :keep("LAW"), :accept("MED"), :decline("LAW"), :withdraw)
  reply = SentReply { applicant: "ADA", answer, received: september(each(8, 9)) }
  reading = round_of(9, :replied(answer, reply.received, :offer_closed))
  var rounds: List<Round> = [round_of(2, offer_of_law), reading]
  expect Correspondence(rounds).has_dealt_with(reply)

  // It's named for each such offer, even if it wasn't read again in between.
  counts_again = reply.received == september(9) and answer is :accept("LAW") | :keep("LAW")
  for _ in 0..2 {
    rounds.push(round_of(9, offer_of_law))
    expect replies_counting_again(rounds) == if counts_again { [reply] } else { [] }
    expect Correspondence(rounds).has_dealt_with(reply) == not counts_again
  }

  rounds.push(reading)
  expect replies_counting_again(rounds) == [] and Correspondence(rounds).has_dealt_with(reply)
}
