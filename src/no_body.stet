// The library ignores a body that a handler doesn't ask for. So a write that wants none takes a
// `NoBody`, and anything that its sender meant by one gets 400.
import json { Json }
import server/http

data Empty is Json {}

pub type NoBody = http.Body where it.bytes.is_empty() or is_empty_object(it.bytes)

fn is_empty_object(bytes: [u8]) -> Bool {
  _ = json.decode_strict<Empty>(bytes) catch _ { return false }
  true
}
