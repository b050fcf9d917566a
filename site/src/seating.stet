// Where each specimen is on the plate, and which answer took away those that have gone.
import ./evidence { Answer, is_possible, possible }
import ./house_style { Treatment }

// A specimen is at `position` among `count`. One that has been ruled out keeps its last seat, so
// that it drops from where it was.
pub data Seat { treatment: Treatment, position: Int, count: Int, ruled_out_by: Answer? }

pub fn seat(treatment: Treatment, answers: [Answer]) -> Seat {
  claim (result.ruled_out_by is none) == is_possible(treatment, answers)
  claim result.ruled_out_by is not some(:unknown(_))

  var survived = 0
  while survived < answers.size and is_possible(treatment, answers[..survived + 1]) {
    survived += 1
  }

  company = possible(answers[..survived])
  position = company.find(treatment) else panic("a treatment is possible until it's ruled out")
  Seat { treatment, position, count: company.size, ruled_out_by: answers.get(survived) }
}

test "survivors close up, and the rest stay where they fell" {
  answers: List<Answer> = [:known(:thought), :known(:off_panel)]
  expect seat(:inner_voice, answers) is Seat { position: 1, count: 2, ruled_out_by: none, .. }
  expect seat(:cloud, answers)
    is Seat { position: 0, count: 3, ruled_out_by: some(:known(:off_panel)), .. }
  expect seat(:burst, answers)
    is Seat { position: 4, count: 14, ruled_out_by: some(:known(:thought)), .. }
}
