// The client's version of a conversation. It's made from `Chats` alone, and has the time that each
// message was delivered, since the time that it was written would show that it had waited.
import json { Json }
import ./chats { Chats, Quote, Side }
import ./excerpts { Excerpt }
import ./paging { Messages, Since }

pub data QuoteView { position: Int, from: Side, text: Text? }

pub data Message is Json {
  position: Int,
  from: Side,
  text: Text,
  delivered_at: Moment,
  corrects: Int?,  // Both of these are positions.
  corrected_by: Int?,
  quote: QuoteView?,
}

pub fn message(chats: Chats, id: Str, position: Int) -> Message {
  // `State.rules` says what a quote may be, and no other is shown.
  claim chats.deliveries.row((id, position)) is some(delivery)
    and result.quote?.position == delivery.quote?.position
    and if result.quote is some(shown) {
      chats.deliveries.row((id, shown.position)) is some(quoted)
        and shown.from == quoted.from
        and if shown.text is some(text) {
          delivery.quote?.hides_text == false and text == Excerpt.quote.take_from(quoted.text)
        }
    }

  delivery = chats.deliveries.get((id, position)) else panic("positions have no gaps")
  Message {
    position,
    from: delivery.from,
    text: delivery.text,
    delivered_at: delivery.at,
    corrects: delivery.corrects,
    corrected_by: chats.correction_of(id, position),
    quote: delivery.quote.map(quote => quote_of(chats, id, quote)),
  }
}

fn quote_of(chats: Chats, id: Str, quote: Quote) -> QuoteView {
  quoted = chats.deliveries.get((id, quote.position)) else panic("positions have no gaps")
  QuoteView {
    position: quote.position,
    from: quoted.from,
    text: if quote.hides_text { none } else { some(Excerpt.quote.take_from(quoted.text)) },
  }
}

pub fn messages(chats: Chats, id: Str, since: Since) -> Messages<Message> {
  since.page(chats.last_position(id), position => message(chats, id, position))
}
