// The client's version of a conversation. It's made from `Chats` alone, and has the time that each
// message was delivered, since the time that it was written would show that it had waited.
import json { Json }
import ./chats { Chats, Side }
import ./paging { Messages, Since }

pub data Message is Json {
  position: Int,
  from: Side,
  text: Text,
  delivered_at: Moment,
  corrects: Int?,  // Both of these are positions.
  corrected_by: Int?,
}

pub fn message(chats: Chats, id: Str, position: Int) -> Message {
  delivery = chats.deliveries.get((id, position)) else panic("positions have no gaps")
  Message {
    position,
    from: delivery.from,
    text: delivery.text,
    delivered_at: delivery.at,
    corrects: delivery.corrects,
    corrected_by: chats.correction_of(id, position),
  }
}

pub fn messages(chats: Chats, id: Str, since: Since) -> Messages<Message> {
  since.page(chats.last_position(id), position => message(chats, id, position))
}
