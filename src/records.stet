// The staff's record of every message that's no longer waiting, and of what became of it.
import server/store
import ./chats { Side }
import ./line { Draft }

pub data Rejection { reviewer: Text, reason: Text }

pub type Fate =
  | delivered(position: Int)
  | rejected(Rejection)
  | withdrawn
  | returned(because_of: Int)  // the number of the message that it followed

pub data Record { from: Side, writer: Text, draft: Draft, fate: Fate, settled_at: Moment }

pub data RecordIndexes {
  position: store.Index<(Text, Int)>,
  sent_back: store.Index<(Text, Moment)>,  // by writer
}

pub RecordIndexes is store.Indexes<(Text, Int), Record> {
  fn add_keys(edit self, key: (Text, Int), record: Record) {
    match record.fate {
      :delivered(position) => @position.add_unique((key.0, position))
      :rejected(_) | :returned(_) => @sent_back.add((record.writer, record.settled_at))
      :withdrawn => {}
    }
  }
}

// By conversation and number.
pub type Records = store.Table<(Text, Int), Record, store.InMemory, RecordIndexes>
