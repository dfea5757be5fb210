// The staff's record of every message that's no longer waiting, and of what became of it.
import server/store
import ./chats { Side }
import ./line { Draft }

pub type Fate = delivered(position: Int)

pub data Record { from: Side, draft: Draft, fate: Fate, settled_at: Moment }

pub data RecordIndexes { position: store.Index<(Text, Int)> }

pub RecordIndexes is store.Indexes<(Text, Int), Record> {
  fn add_keys(edit self, key: (Text, Int), record: Record) {
    match record.fate {
      :delivered(position) => @position.add_unique((key.0, position))
    }
  }
}

// By conversation and number.
pub type Records = store.Table<(Text, Int), Record, store.InMemory, RecordIndexes>
