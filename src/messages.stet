// What readers are sent. Each message is one line of JSON.
import json { Json }
import ./grid { Grid }

pub type Message = grid(Grid) | error(Problem)

pub Message is Json { tag = :member("type") }

pub data Problem { reason: Text }

pub fn Message.line(self) -> Text { "{json.encode(self)}\n" }

pub fn error(reason: Str) -> Message { :error(Problem { reason }) }
