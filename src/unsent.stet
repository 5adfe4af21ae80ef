// GET /mail. Mail can't report that mail isn't going out, so this gives a monitor something to ask.
import json { Json }
import server/http { Request, SignedIn }
import server/jobs
import server/verbs { Verbs }
import ./collector_mail
import ./line { Mail }
import ./old_mail
import ./rejected_mail
import ./state { database }
import ./turns

// Mail about the collector has no `peer`.
pub data FailedMail { peer: Text?, down_at: Moment, error: Text }
pub FailedMail is Json { writes_null = true }

pub fn FailedMail.of(mail: Mail, error: Str) -> FailedMail {
  FailedMail { peer: mail.peer, down_at: mail.down_at, error }
}

pub data Unsent is Json { waiting: Int, failing: List<FailedMail>, gathered: Int }

const max_listed = 100

// Adds a queue that has one job for each mail.
pub fn Unsent.add_queue<Q: jobs.Queue>(
  edit self,
  queued: jobs.Snapshot,
  queue: Q,
  describe: fn(jobs.Job<Q.Value>) -> FailedMail,
) {
  @waiting += queued.count(queue)
  @list_failing(queued, queue, describe)
}

// Lists as many of the queue's failed jobs as there's still room for.
pub fn Unsent.list_failing<Q: jobs.Queue>(
  edit self,
  queued: jobs.Snapshot,
  queue: Q,
  describe: fn(jobs.Job<Q.Value>) -> FailedMail,
) {
  @failing += queued.stuck(queue, most: max_listed - @failing.size).map(describe)
}

pub fn add_routes(edit router: http.Router<Text>) { router.read("GET /mail", show) }

fn show(_: SignedIn<Text>, request: Request) -> Unsent {
  // This is read first, so that a mail which is rejected just now isn't missing from both counts.
  state = database.state()
  queued = database.jobs()
  database.read(request, _ => {
    var unsent = Unsent { waiting: 0, failing: [], gathered: state.news.gathered() }
    collector_mail.report(edit unsent, queued)
    turns.report(edit unsent, queued, state.line)
    rejected_mail.report(edit unsent, queued)
    old_mail.report(edit unsent, queued)
    unsent
  })
}
