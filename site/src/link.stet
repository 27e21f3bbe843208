// What a shared link carries after its #. No server is sent that part of an address.
import codec
import json { Json }
import ./design { Design, Draft }

const prefix = "order="

// The weaves count their notches from 0.
data Message { order: Draft, weaves: List<List<Int>> }
Message is Json

pub data Unreadable {}

pub fn fragment_for(order: Draft, weaves: [List<Int>]) -> Text {
  prefix + codec.base64_url(json.encode(Message { order, weaves }))
}

// The order is held to the form's limits here. It's the shelf that tries the weaves.
pub fn read(fragment: Str) -> (Design, List<List<Int>>) {
  message = unpack(fragment) else fail Unreadable {}
  (design.approve(message.order), message.weaves)
}

fn unpack(fragment: Str) -> Message? {
  bytes = try codec.from_base64_exact(try fragment.strip_prefix(prefix), codec.base64_url_safe)
  json.try_decode<Message>(try bytes.utf8())
}
