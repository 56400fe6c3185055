// Calls the stock service in the background, so that nothing else waits for it.
import queue
import settings
import tasks
import web
import ./stock { Check, Checked, Level, max_checks }

pub shared port Pending = queue.Queue<Check> { handle }
pub shared port Finished = queue.Queue<Checked> { handle }

// No more than `max_checks` are ever outstanding, so neither queue can overflow.
pub fn new_queue<T>() -> queue.Queue<T> { queue.Queue<T>.new(max_checks) }

fn pending(take request: queue.Request<Check>) -> queue.Response<Check> { Pending.handle(request) }

fn finished(take request: queue.Request<Checked>) -> queue.Response<Checked> {
  Finished.handle(request)
}

pub type Service { api: web.Client }

// Returns none if the show has no stock service. There's no use in waiting longer than an answer
// would be good for.
pub fn Service.configured(stock_life: Duration) -> Service? {
  url = try settings.url("STOCK_URL")
  Service { api: web.Client { site: web.site(url), timeout: stock_life } }
}

// Makes the checks that are submitted, until it's canceled.
pub fn Service.work(self) {
  tasks.each_index(max_checks, _ => {
    while queue.pop(pending) is :ok(check) {
      checked = Checked { check, level: @level(check.product) }
      if not queue.try_put(finished, checked) { panic("too many checks are outstanding") }
    }
  })
}

fn Service.level(self, product: Str) -> Level? {
  @api.get_json<Level>("/stock/{product}") catch e {
    if not tasks.is_canceled() {
      Log.line("question-cards: can't check {product}'s stock: {e}")
    }

    none
  }
}

pub fn submit(take check: Check) {
  if not queue.try_put(pending, check) { panic("too many checks are outstanding") }
}

// Returns the checks that have finished since the last call, without waiting.
pub fn collect() -> List<Checked> { queue.drain(finished) }
