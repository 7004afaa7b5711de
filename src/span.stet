// Where something was written in a reply, in bytes. One clause can lead to many statements, so
// they hold its span and not a copy of its text.
pub data Span { start: Size, end: Size }

pub fn Span.text_in(self, reply: Str) -> Text {
  reply.slice(@start, @end) else panic("a span comes from the reply's own tokens")
}
