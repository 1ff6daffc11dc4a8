// Takes a batch's pictures through three rounds. Each round takes only those that have no outcome
// yet, and can give each of them more memory than the one before.
import cores
import tasks
import ./batch { Batch, PutOff }
import ./report { Outcome }

// Hands each picture to one worker, and keeps what became of it.
type Worklist { outcomes: List<Outcome?>, taken: Size = 0 }

fn Worklist.next(edit self) -> Size? {
  if @taken == @outcomes.size { return none }
  @taken += 1
  @taken - 1
}

fn Worklist.record(edit self, index: Size, take outcome: Outcome) { @outcomes[index] = outcome }

fn Worklist.results(self) -> List<Outcome?> { @outcomes }

locked port Work = Worklist { next, record, results }

// A worker spends much of its time waiting for a sync. With only one for each core, the cores and
// the disk would take turns at standing idle.
const spare_workers = 4
const most_workers = 256  // This limit comes from `cores.each`.

// Does many pictures at once, in pieces. One that's put off is left for the second round, which
// suits each reason, since a whole reading reserves nothing and is repeated until it's steady.
fn first_round(batch: Batch) -> List<Outcome?> {
  names = batch.found.pictures
  worker_count = min(cores.count() + spare_workers, min(names.size, most_workers))
  with Work = Worklist { outcomes: List.filled(names.size, none) } {
    cores.each(worker_count, _ => {
      while Work.next() is some(index) {
        outcome = batch.adjust_in_pieces(names[index]) catch PutOff(_) { continue }
        Work.record(index, outcome)
      }
    })

    Work.results()
  }
}

// Reads pictures whole, and so only one to a core. One that runs out of memory is left for the
// third round, since the pictures on the other cores may be to blame. With `tasks.isolated`, that
// doesn't end the program.
fn second_round(batch: Batch, earlier: [Outcome?]) -> List<Outcome?> {
  names = batch.found.pictures
  cores.map(List.filled_by(names.size, index => index), index => {
    if earlier[index] is some(outcome) { return outcome }
    some(tasks.isolated(() => batch.adjust_whole(names[index]))) catch tasks.StopReport(_) { none }
  })
}

// Does one picture at a time, in pieces if it can. So a picture fails for want of memory only once
// it has had all of it.
fn third_round(batch: Batch, earlier: [Outcome?]) -> List<Outcome> {
  names = batch.found.pictures
  List.filled_by(names.size, index => {
    if earlier[index] is some(outcome) { return outcome }
    name = names[index]
    batch.adjust_in_pieces(name) catch PutOff(_) {
      tasks.isolated(() => batch.adjust_whole(name)) catch stop {
        batch.failed_at(name, batch.photos.name_of(name), "{stop}")
      }
    }
  })
}

// Returns each picture's outcome, in the order of their names.
pub fn adjust_all(batch: Batch) -> List<Outcome> {
  claim result.size == batch.found.pictures.size

  first = first_round(batch)
  second = second_round(batch, first)
  third_round(batch, second)
}
