// Wakes the callers that are waiting for a tube, when there's news of it.
import shared_state { Tx }
import tasks
import ./centrifuge { Centrifuge }
import ./machine { Machine }

const news = tasks.Notify.new()

// Woken when the tube with this id is unloaded or taken. Each id has its own, so that those
// who are waiting for other tubes cost nothing.
pub fn news_of(id: Str) -> tasks.Notify { news.derive_from_text(id) }

// Makes a change in which seconds may pass, and wakes the waits for any tubes that it brought out.
pub fn pass_time<R: Owned, E>(play: fn(edit Machine) -> R fails E) -> R {
  shared_state.change(Centrifuge, (state, tx) => {
    finished = state.rack.size()
    played = play(edit state)
    if state.rack.size() > finished { wake_waits_for_finished(state, edit tx) }
    played
  })
}

fn wake_waits_for_finished(state: Machine, edit tx: Tx) {
  state.waits.by_serial.each((_, awaited) => {
    if state.rack.has(awaited.id) { tx.wake_all(news_of(awaited.id)) }
  })
}
