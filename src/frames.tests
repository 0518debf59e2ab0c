import codec

test "a frame reads back, but not if it's cut short or has more after it" (frame: Frame) {
  encoded = frame.encode()
  expect Frame.decode(encoded) == frame
  expect Frame.decode(encoded[..encoded.size - 1]) is none
  expect Frame.decode(encoded + [0]) is none
}

const session = SessionId { high: 1, low: 2 }

fn hex(frame: Frame) -> Text { codec.hex(frame.encode()) }

// The two ends are upgraded at different times, so these bytes mustn't change.
test hex {
  :open                  => "c09717"
  :resume(session, 3, 4) => "c3535c6201020304"
  :welcome(session, 4)   => "c2125a62010204"
  :message(5, ['h'], 4)  => "c3162c05416804"
  :ack(4)                => "c1486004"
  :ping(4)               => "c1d4e604"
  :end(:expired, 4)      => "c2241fc0bc8504"
}

fn farewell_hex(reason: Reason) -> Text { hex(:end(reason, 4)) }

test farewell_hex {
  :closed             => "c2241fc02bbb04"
  :unknown_session    => "c2241fc0f18a04"
  :message_not_held   => "c2241fc091c904"
  :message_never_sent => "c2241fc01a2c04"
  :superseded         => "c2241fc0c80b04"
  :bad_greeting       => "c2241fc0cfb904"
  :stalled            => "c2241fc0b33e04"
}

expect Reason.stalled.text() == "a message isn't getting through, however often it's replayed"
