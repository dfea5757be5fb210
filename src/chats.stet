// Conversations as their clients know them. Nothing that's waiting or was stopped is kept here, so
// whatever is worked out from `Chats` alone is safe to show to a client.
import error
import time
import server/store
import ./excerpts { Excerpt }

pub type Side = adviser | client

// `active_at` is when it was opened, or last had a message delivered.
pub data Conversation { adviser: Text, client: Text, active_at: Moment }

pub fn Conversation.person_on(self, side: Side) -> Text {
  if side is :adviser { @adviser } else { @client }
}

pub data ConversationIndexes {
  pair: store.Index<(Text, Text)>,
  person: store.Index<(Text, Moment)>,
}

pub ConversationIndexes is store.Indexes<Text, Conversation> {
  fn add_keys(edit self, _id: Text, conversation: Conversation) {
    // With a second conversation, an adviser could write around a held message.
    @pair.add_unique((conversation.adviser, conversation.client))
    @person.add((conversation.adviser, conversation.active_at))
    @person.add((conversation.client, conversation.active_at))
  }
}

// The earlier delivery that a reply answers.
pub data Quote { position: Int, hides_text: Bool }

// What was saved before `hides_preview` existed is read with its default, and so keeps its preview.
pub data Delivery {
  from: Side,
  text: Text,
  at: Moment,
  hides_preview: Bool = false,
  corrects: Int? = none,  // the original's position
  quote: Quote? = none,
}

pub fn Delivery.preview_text(self) -> Text? {
  if @hides_preview { none } else { some(Excerpt.preview.take_from(@text)) }
}

pub data DeliveryIndexes {
  sender: store.Index<(Text, Text, Int)>,
  client_day: store.Index<(Text, time.Date)>,
  original: store.Index<(Text, Int)>,
}

pub DeliveryIndexes is store.Indexes<(Text, Int), Delivery> {
  fn add_keys(edit self, key: (Text, Int), delivery: Delivery) {
    @sender.add((key.0, delivery.from.name, key.1))
    if delivery.from is :client { @client_day.add((key.0, time.date(delivery.at))) }
    if delivery.corrects is some(position) { @original.add_unique((key.0, position)) }
  }
}

pub type Chats {
  pub conversations: store.Table<Text, Conversation, store.InMemory, ConversationIndexes> =
    store.Table(),

  // By conversation and position. Positions count deliveries from 1, so they have no gaps.
  pub deliveries: store.Table<(Text, Int), Delivery, store.InMemory, DeliveryIndexes> =
    store.Table(),

  // The last position that's been read, by conversation and side.
  pub read_marks: store.Table<(Text, Text), Int> = store.Table(),
}

pub Chats is store.Tables

// For an id that has already been looked up, or was stored in another table.
pub fn Chats.conversation(self, id: Str) -> Conversation {
  @conversations.get(id) else panic("conversations are never deleted")
}

pub fn Chats.last_position(self, id: Str) -> Int { @deliveries.count_under(id) }

pub fn Chats.count_from(self, id: Str, sender: Side) -> Int {
  @deliveries.all_by(it => it.sender).under((id, sender.name)).count()
}

// Counts the client's messages on the UTC day that `moment` is in.
pub fn Chats.count_from_client_on(self, id: Str, moment: Moment) -> Int {
  @deliveries.count_by(it => it.client_day, (id, time.date(moment)))
}

// Returns the position of the message that corrects the one at this position.
pub fn Chats.correction_of(self, id: Str, position: Int) -> Int? {
  ((_, correction), _) = try @deliveries.find(it => it.original, (id, position))
  correction
}

// Returns the message's position.
pub fn Chats.deliver(edit self, id: Str, take delivery: Delivery) -> Int {
  if not @conversations.update(id, conversation => { conversation.active_at = delivery.at }) {
    panic("a message was delivered outside any conversation")
  }

  position = @last_position(id) + 1
  @deliveries.insert((id, position), delivery)
  position
}

pub fn Chats.unread_count(self, id: Str, reader: Side) -> Int {
  sender = if reader is :client { Side.adviser } else { Side.client }
  from_sender = @deliveries.all_by(it => it.sender).under((id, sender.name))
  from_sender.after((id, sender.name, @read_mark(id, reader))).count()
}

// The mark never moves back, so a request that arrives late does no harm.
pub fn Chats.mark_read(edit self, id: Str, reader: Side, position: Size) {
  error.check(position <= @last_position(id), "No message has that position.")
  if position > @read_mark(id, reader) { @read_marks.put((id, reader.name), position) }
}

fn Chats.read_mark(self, id: Str, reader: Side) -> Int { @read_marks.get((id, reader.name)) else 0 }
