// A mark is a submitted time, with all that has been decided about it. Athletes use the word, and
// the code does too, since "time" means so much else.
import server/store
import ../share/age_classes { AgeClass }
import ../share/sprints { Event, Run }

// Who did something, by user id, and when.
pub data Stamp { user_id: Text, at: Moment }

// The class is saved so that the public board never has to read a birth date.
pub data Mark { id: Text, run: Run, age_class: AgeClass, submitted: Stamp }
  where (@run.wind is not none) == @run.event.measures_wind

pub data MarkIndexes { runner: store.Index<Text>, submitter: store.Index<Text> }

pub MarkIndexes is store.Indexes<Text, Mark> {
  fn add_keys(edit self, _id: Text, mark: Mark) {
    @runner.add(mark.run.runner_id)
    @submitter.add(mark.submitted.user_id)
  }
}
