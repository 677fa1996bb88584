// The worker. One task owns the gradebook and the turns, and hands questions to a task for each
// checker. The gradebook only changes by reading the journals, so a restart picks up where the last
// run stopped.
import error
import io
import queue
import tasks
import ./checker { Checker }
import ./coordinator { Coordinator }
import ./department { Department }
import ./dispatch { PoolSize }
import ./marking { Question }
import ./records { Finding }

pub data Options { checker: Checker, pool_size: PoolSize, stops_when_idle: Bool }

// How often to look for new work while no check finishes.
const poll_interval = 250ms

shared port Questions = queue.Queue<Question> { handle }
shared port Findings = queue.Queue<Finding> { handle }

fn questions(take request: queue.Request<Question>) -> queue.Response<Question> {
  Questions.handle(request)
}

fn findings(take request: queue.Request<Finding>) -> queue.Response<Finding> {
  Findings.handle(request)
}

// Checks that are under way when the task is canceled are stopped, and made again by the next run.
pub fn run(folder: Path, options: Options) {
  var department = Department.open(folder)
  _lock = io.lock("{folder}/worker.lock", 0s) catch io.Error { reason: :busy, .. } {
    fail error.other("another worker is using {folder.display()}")
  }

  size = options.pool_size
  with Questions = queue.Queue<Question>.new(size), Findings = queue.Queue<Finding>.new(size) {
    _ = tasks.all(
      () => coordinate(edit department, options),
      () => tasks.each_index(size, _ => answer_questions(options.checker)),
    )
  }
}

fn answer_questions(checker: Checker) {
  while queue.pop(questions) is :ok(question) {
    verdict = checker.ask(question) else return
    if not queue.put(findings, Finding { question, verdict }) { return }
  }
}

fn coordinate(edit department: Department, options: Options) {
  var coordinator = Coordinator.new(options.pool_size), finished = List<Finding>()
  while not tasks.is_canceled() {
    coordinator.catch_up(department.read_new(), finished)
    while coordinator.start_next() is some(question) {
      if not queue.put(questions, question) { return }
    }

    if options.stops_when_idle and coordinator.is_idle() { break }
    finished = wait_for_findings(options.pool_size)
    if not finished.is_empty() { save(department, finished) }
  }

  queue.close(questions)
}

fn wait_for_findings(at_most: Size) -> List<Finding> {
  :ok(found) =
    tasks.limit_waits(poll_interval, () => queue.pop_many(findings, at_most)) else return []
  found
}

fn save(department: Department, finished: [Finding]) {
  department.decisions.append(:checked(copy finished))
  for finding in finished {
    if finding.verdict is :undecided(reason) { Log.line("flagged for a teacher: {reason}") }
  }
}
