// All that one file describes.
import ./conditions { Condition }
import ./grid { have_same_lengths }
import ./lows { Level }
import ./money { Money }
import ./projects { Project, apply_changes, stream_after }
import ./rates { Step }
import ./stream { Metres, Stream }

pub type Conditions = List<Condition> where it.size > 0

pub data Study {
  stream: Stream,  // as it is under Base
  conditions: Conditions,
  limit: Level = 5000,  // Fish run short below this.
  longest_cell: Metres = 100,
  step: Step = 60,
  budget: Money? = none,
  projects: List<Project> = [],
}

// The plan goes on top of the condition, so a project's value stands where both set a key.
pub fn Study.stream_under(self, condition: Condition, plan: [Project]) -> Stream {
  claim have_same_lengths(result.reaches, @stream.reaches)

  var stream = @stream
  apply_changes(edit stream, condition.changes)
  stream_after(stream, plan)
}
