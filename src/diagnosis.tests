import random
import ./case_file { Case, Step }
import ./knowledge { CheckDetails, Minutes }

// The faults' ids are "0", "1" and so on, in the order of `outcomes`.
pub fn check_with(id: Str, minutes: Minutes, outcomes: [Outcome]) -> Check {
  var check = Check { id, details: CheckDetails { question: "{id}?", instructions: "", minutes } }
  for i, outcome in outcomes { check.outcomes["{i}"] = outcome }
  check
}

pub fn weighing(weights: [Int]) -> List<Suspect> {
  List.filled_by(weights.size, i => Suspect { fault_id: "{i}", weight: weights[i] })
}

// What a case offers, if it has these suspects and has declined the checks with these ids.
fn next_check(checks: [Check], suspects: [Suspect], tried: [Text]) -> Check? {
  asked = CheckDetails { question: "Was it reworded since?", instructions: "", minutes: 1 }
  steps = tried.map(check_id => Step { check_id, asked, reply: :declined, ruled_out: [] })
  Case { guide_id: "", started_at: Moment.epoch(), suspects, steps }.next_check(checks)
}

fn chosen(checks: [Check], weights: [Int], tried: [Text] = []) -> Text? {
  next_check(checks, weighing(weights), tried)?.id
}

// Halving four suspects rules out 2. Singling one out rules out ¼ × 3 + ¾ × 1, which is 1.5.
test "an even split wins, unless it takes too much longer" {
  single = check_with("single", 3, [:yes, :no, :no, :no])
  halves: [Outcome] = [:yes, :yes, :no, :no]
  expect chosen([single, check_with("half", 3, halves)], [1, 1, 1, 1]) == "half"
  expect chosen([check_with("half", 5, halves), single], [1, 1, 1, 1]) == "single"
}

test "a tie goes to the quicker check, and then to the one that was added first" {
  half = check_with("half", 4, [:yes, :yes, :no, :no])
  single = check_with("single", 3, [:yes, :no, :no, :no])
  expect chosen([half, single], [1, 1, 1, 1]) == "single"
  expect chosen([half, Check { ..half, id: "twin" }], [1, 1, 1, 1]) == "half"
  expect chosen([single, half], [1, 1, 1, 1]) == "single"
  expect chosen([Check { ..half, id: "twin" }, half], [1, 1, 1, 1]) == "half"
}

test "one confirmed case in a billion decides between two checks that each take a day" {
  checks = [
    check_with("first", 1_440, [:yes, :no, :no]),
    check_with("second", 1_440, [:no, :yes, :no]),
  ]
  expect chosen(checks, [1_000_000_000, 1_000_000_000, 1]) == "first"
  expect chosen(checks, [1_000_000_000, 1_000_000_001, 1]) == "second"
}

// Singling out a fault of weight 4 rules out 4/7 × 3 + 3/7 × 1, which is more than 2.
test "a common fault is checked for first" {
  checks = [
    check_with("half", 1, [:yes, :yes, :no, :no]),
    check_with("single", 1, [:yes, :no, :no, :no]),
  ]
  expect chosen(checks, [2, 1, 1, 1]) == "half"
  expect chosen(checks, [4, 1, 1, 1]) == "single"
}

test "nothing is offered if no untried check separates two suspects" {
  useful = check_with("useful", 1, [:yes, :no])
  expect chosen([], [1, 1]) is none
  expect chosen([useful], []) is none and chosen([useful], [1]) is none
  expect chosen([useful], [1, 1], tried: ["useful"]) is none
  expect chosen([check_with("vague", 1, [:yes, each(:yes, :either)])], [1, 1]) is none
}

test "an answer keeps the faults that could give it, including one with no listed result" {
  (suspects, check) = (weighing([1, 1, 1, 1]), check_with("light", 1, [:yes, :no, :either]))
  expect narrow(suspects, check, :yes).map(it => it.fault_id) == ["0", "2", "3"]
  expect narrow(suspects, check, :no).map(it => it.fault_id) == ["1", "2", "3"]
  expect narrow(suspects, check, :declined) == suspects
}

// A slow model, which imagines each suspect being the real fault and giving each of its answers.
fn modeled_rate(check: Check, suspects: [Suspect]) -> F64 {
  var ruled_out = 0.0
  for real in suspects {
    replies: List<Reply> = match check.outcome(real.fault_id) {
      :yes => [:yes]
      :no => [:no]
      :either => [:yes, :no]
    }

    chance = F64(real.weight) / F64(suspects.sum(it => it.weight)) / F64(replies.size)
    for reply in replies {
      ruled_out += chance * F64(suspects.size - narrow(suspects, check, reply).size)
    }
  }

  ruled_out / F64(check.details.minutes)
}

type Small = Int where 1 <= it <= 30

test "the chosen check has the model's best rate" (
  weights: [Small; 5],
  drawn: List<(Small, [Outcome; 5])>,
) {
  suspects = weighing(weights.map(it => Int(it)))
  checks = List.filled_by(drawn.size, i => check_with("{i}", drawn[i].0, drawn[i].1))
  rate = next_check(checks, suspects, []).map(next => modeled_rate(next, suspects)) else 0.0
  for other in checks.filter(check => separates(check, suspects)) {
    expect rate >= modeled_rate(other, suspects) - 1e-9
  }
}

// With so few values, checks often tie.
type Tiny = Int where 1 <= it <= 4

test "declining every check offers the useful ones in the model's order, ties included" (
  weights: [Tiny; 4],
  drawn: [(Tiny, [Outcome; 4]); 10],
  seed: u64,
) {
  suspects = weighing(weights.map(it => Int(it)))
  var checks = List.filled_by(drawn.size, i => check_with("{i}", drawn[i].0, drawn[i].1))
  expected = checks.filter(check => separates(check, suspects)).sorted_by(check => {
    millionths = (modeled_rate(check, suspects) * 1e6).round().to_int() else never
    (-millionths, Int(check.details.minutes))
  })

  var shuffler = random.new(seed), offered = List<Text>()
  shuffler.shuffle(edit checks)
  for _ in 0..=checks.size {
    if next_check(checks, suspects, offered) is some(next) { offered.push(next.id) }
  }

  expect offered == expected.map(check => check.id)
}
