// Carries out STEP and REWEIGH, the requests that may have a load planned. That's done in a
// background task. In a caller's own, a limit could cut it short, and a load that failed its check
// wouldn't stop the server.
import shared_state
import server/mailbox { Mailbox }
import ./centrifuge { Centrifuge }
import ./refusal { Refusal }
import ./replies
import ./steps { Step }
import ./tubes { TubeId, TubeWeight }
import ./wakes { pass_time }

pub type Job = step(Step) | reweigh(id: TubeId, weight: TubeWeight)

pub type JobReply = done(reply: Text) | refused(Refusal)

pub shared port Jobs = Mailbox<Job, JobReply>

// Runs until it's canceled.
pub fn serve() { mailbox.serve(Jobs, job => do_job(job)) }

fn do_job(job: Job) -> JobReply {
  reply = match job {
    :step(step) => play_step(step)
    :reweigh(id, weight) => reweigh(id, weight)
  } catch Refusal(refusal) {
    return :refused(refusal)
  }

  :done(reply)
}

// The step and its reply are one change, so no other caller gets in between.
fn play_step(step: Step) -> Text {
  pass_time(state => {
    ending = steps.play(edit state, step)
    replies.for_step(ending, state)
  })
}

fn reweigh(id: Str, weight: TubeWeight) -> Text {
  correction = shared_state.change(Centrifuge, (state, _) => state.reweigh(id, weight))
  replies.for_correction(correction)
}
