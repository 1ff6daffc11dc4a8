// Shares a batch's pictures among the cores.
import cores
import tasks
import ./batch { Batch }
import ./report { Outcome, describe }

// Running out of memory makes this fail, and doesn't end the program.
fn adjust_isolated(batch: Batch, name: Str) -> Outcome {
  tasks.isolated(() => batch.adjust_whole(name))
}

// Returns none if memory ran out, which may be the doing of the pictures on the other cores.
fn adjust_beside_others(batch: Batch, name: Str) -> Outcome? {
  some(adjust_isolated(batch, name)) catch tasks.StopReport(_) { none }
}

fn adjust_alone(batch: Batch, name: Str) -> Outcome {
  (batch.adjust_in_pieces(name) else adjust_isolated(batch, name)) catch stop {
    :failed("{batch.photos.name_of(name)}: {stop}")
  }
}

// Returns none if the name is a picture's.
fn as_unlisted(batch: Batch, name: Str) -> Outcome? {
  :unlisted(describe(try batch.found.unlisted.get(name)))
}

// Hands each picture to one worker, and keeps what became of it.
type Worklist { outcomes: List<Outcome?>, taken: Size = 0 }

fn Worklist.next(edit self) -> Size? {
  if @taken == @outcomes.size { return none }
  @taken += 1
  @taken - 1
}

fn Worklist.record(edit self, index: Size, take outcome: Outcome?) { @outcomes[index] = outcome }

fn Worklist.results(self) -> List<Outcome?> { @outcomes }

locked port Work = Worklist { next, record, results }

// A worker spends much of its time waiting for a sync. With only one for each core, the cores and
// the disk would take turns at standing idle.
const spare_workers = 4
const most_workers = 256  // This limit comes from `cores.each`.

fn adjust_all_in_pieces(batch: Batch) -> List<Outcome?> {
  names = batch.found.names
  worker_count = min(cores.count() + spare_workers, min(names.size, most_workers))
  with Work = Worklist { outcomes: List.filled(names.size, none) } {
    cores.each(worker_count, _ => {
      while Work.next() is some(index) {
        Work.record(
          index,
          as_unlisted(batch, names[index]) else batch.adjust_in_pieces(names[index]),
        )
      }
    })

    Work.results()
  }
}

// Whole pictures take a lot of memory, so they come afterward, and only one to a core. A picture
// fails for want of memory only once it has had all of it.
pub fn adjust_all(batch: Batch) -> List<Outcome> {
  claim result.size == batch.found.names.size

  names = batch.found.names
  indexes = List.filled_by(names.size, index => index)
  first = adjust_all_in_pieces(batch)
  second = cores.map(indexes, index => first[index] else adjust_beside_others(batch, names[index]))
  indexes.map(index => second[index] else adjust_alone(batch, names[index]))
}
