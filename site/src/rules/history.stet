// All that it takes, besides the notes, to put the organ through a performance again.
import ./organ { Chore, Condition }

// It came just before the log's tick `at`.
pub data Entry { at: Int, chore: Chore }

// `start` is how the organ stood as the first note began.
pub data History { start: Condition, entries: List<Entry> = [] }

pub fn History.add(edit self, at: Int, chore: Chore) { @entries.push(Entry { at, chore }) }

pub fn History.before(self, end: Int) -> History {
  History { start: @start, entries: @entries.filter(entry => entry.at < end) }
}

pub fn History.due(self, at: Int) -> List<Chore> {
  @entries.filter(entry => entry.at == at).map(entry => entry.chore)
}
