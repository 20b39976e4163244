// What the sender is told about each line of the input.
import io
import json { Json }

pub type Status =
  | stored   // All the report's rows are committed. This is the acknowledgment.
  | refused  // The fault is the report's, so sending it again won't help.
  | failed   // The database rejected it. Send it again once that's been put right.

pub data Answer is Json { line: Int, id: Text?, status: Status, reason: Text? = none }

pub shared port Sent = Tally { add, count }

pub data Tally { counts: Map<Status, Int> = Map() }

fn Tally.add(edit self, status: Status) { @counts.increment(status) }
fn Tally.count(self, status: Status) -> Int { @counts.get(status) else 0 }

pub fn send(answers: [Answer]) {
  if answers.is_empty() { return }
  io.write_stdout(answers.map(answer => json.encode(answer) + "\n").join(""))
  for answer in answers { Sent.add(answer.status) }
}
