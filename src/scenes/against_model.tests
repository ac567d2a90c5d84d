// Whole talks among scripted programs, compared with src/model.tests.
import server/scenarios { CommandResult, read_file, write_file }
import ../main { on_machine }
import ../model { Move, Round }
import ./stage { mediate, saved_agreement, transcript }

// Holds whole talks, with and without terms and an earlier agreement, and compares all that anybody
// gets with what the model says.
fn check_against_model(rounds: [Round], patience: Int, seed: u64 = 1) {
  (has_terms, has_earlier) = (each(false, true), each(false, true))
  expected = model.predict(rounds, patience, seed, has_terms, has_earlier)
  on_machine(() => {
    write_file("treaty.json", model.treaty_for(rounds, has_terms))
    write_file("last.json", model.earlier_agreement)
    from = if has_earlier { "--from last.json" } else { "" }
    expect mediate("--max-drafts {rounds.size} --patience {patience} --seed {seed} {from}")
      == CommandResult {
        exit_code: expected.exit_code,
        stdout: expected.printed,
        stderr: expected.told_to_operator,
      }

    expect saved_agreement() == expected.saved
    for seat, name in model.names {
      expect read_file("{name}.sent") == expected.questions
      expect transcript(name) == expected.transcripts[seat]
    }
  })
}

// Everybody consents, except that one seat makes this move.
fn round_with(seat: Int, move: Move) -> Round {
  var round: Round = [:better, :same, :better]
  round[seat] = move
  round
}

test "whatever one program keeps doing, the others learn only each draft's fate" with scenarios {
  (seat, move) = (each(0..3), each(Move.all))
  moves = [Move.better, move, move, Move.better, move, move, move, Move.better]
  check_against_model(moves.map(next => round_with(seat, next)), patience: 3)
}

test "any answer restores the patience that silence has used up" with scenarios {
  answer = each(Move.better, Move.same, Move.worse)
  moves = [Move.silent, answer, Move.silent, answer, Move.silent, answer]
  check_against_model(moves.map(move => round_with(1, move)), patience: 2)
}

test "each program has its own count of missed drafts" with scenarios {
  check_against_model([0, 1, 2, 0, 1, 1, 2].map(seat => round_with(seat, :silent)), patience: 2)
}

test "an objection doesn't close a vote early" with scenarios {
  check_against_model([[:worse, :dawdles, :same], [:quits, :dawdles, :same]], patience: 1)
}

// Three random moves would seldom adopt a draft.
type Plan = all_consent | one_moves(OneOfThree, Move) | all_move(Round)
type OneOfThree = Int where 0 <= it < 3
type Plans = List<Plan> where 1 <= it.size <= 12
type Patience = Int where 1 <= it <= 4

test "whole talks go as the model says" (plans: Plans, patience: Patience, seed: u64)
    with scenarios {
  rounds = plans.map(plan => match plan {
    :all_consent => round_with(0, :better)
    :one_moves(seat, move) => round_with(seat, move)
    :all_move(round) => round
  })

  check_against_model(rounds, patience, seed)
}
