import ./report { Observation }

const ack: Step = :acknowledge((1, Observation { outcome: "ok", took: none }))
const begun: Step = :begin(1)
const unsent_ack: Step = :acknowledge(none)
const unsent_begun: Step = :begin(none)
const ping: Step = :reply("PONG")

test batch_size {
  []                                     => 0
  [ping, unsent_ack]                     => 2
  [ping, unsent_ack, ack]                => 2
  [ack, ping, unsent_ack, begun, ping]   => 4
  [ack, unsent_ack, unsent_ack, ping]    => 3
  [ack, ping, unsent_ack]                => 1
  [ack, unsent_begun]                    => 1
  [ack, begun, unsent_begun, unsent_ack] => 3
}
