// All that it takes, besides the notes, to put the organ through a performance again.
import json { Json }
import ./organ { Chore, Condition }

// The log's clock stops in a long silence, but the organ doesn't. Those ticks go unheard in a
// replay.
pub type Event = chore(Chore) | unheard(ticks: Size)
pub Event is Json

// It came just before the log's tick `at`, and after the entries that are listed before it.
pub data Entry { at: Int, event: Event }
pub Entry is Json

// `start` is how the organ stood as the first note began.
pub data History { start: Condition, entries: List<Entry> = [] }

pub fn History.add_chore(edit self, at: Int, chore: Chore) {
  @entries.push(Entry { at, event: :chore(chore) })
}

pub fn History.add_unheard(edit self, at: Int, ticks: Size) {
  if @entries.last() is some(last) and last.at == at and last.event is :unheard(earlier) {
    @entries[@entries.size - 1].event = :unheard(earlier + ticks)
  } else {
    @entries.push(Entry { at, event: :unheard(ticks) })
  }
}

pub fn History.before(self, end: Int) -> History {
  History { start: @start, entries: @entries.filter(entry => entry.at < end) }
}

pub fn History.due(self, at: Int) -> List<Event> {
  @entries.filter(entry => entry.at == at).map(entry => entry.event)
}
