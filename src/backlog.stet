// Works out a batch of answers on all cores, while it prints those of the batch before.
import parallel
import ./damage { Damaged }

// This many bytes of input are worth handing to a core.
pub const chunk_size = 4096

// What one core has answered, up to any word or line that met damage.
data Output { text: List<u8> = [], damage: Damaged? = none }

// The spare outputs have been printed, and are kept for their memory.
pub type Backlog { unprinted: List<Output> = [], spare: List<Output> = [] }

pub fn Backlog.new() -> Backlog { Backlog {} }

data Job<T> { task: T, output: Output }

// Has `answer` write each task's text, which waits to be printed by the next call or a flush.
// Returns the tasks as it left them.
pub fn Backlog.add<T>(
  edit self,
  take tasks: List<T>,
  answer: pure fn(edit T, edit List<u8>) fails Damaged,
  print: nonblocking fn([u8]),
) -> List<T> {
  var jobs = List<Job<T>>()
  for task in take tasks { jobs.push(Job { task, output: @spare.pop() else Output {} }) }

  if @unprinted.is_empty() {
    run_all(edit jobs, answer)
  } else {
    _ = parallel.both_complete(() => @flush(print), () => run_all(edit jobs, answer))
  }

  var done = List<T>()
  for Job { task, output } in take jobs {
    done.push(task)
    @unprinted.push(output)
  }

  done
}

fn run_all<T>(edit jobs: [Job<T>], answer: pure fn(edit T, edit List<u8>) fails Damaged) {
  jobs.parallel_each((_, edit job) => {
    answer(edit job.task, edit job.output.text) catch damage { job.output.damage = damage }
  })
}

// Prints the answers in order, and fails once it reaches any damage.
pub fn Backlog.flush(edit self, print: nonblocking fn([u8])) {
  for edit output in @unprinted {
    print(output.text)
    output.text.clear()
    if output.damage is some(damage) { fail damage }
  }

  while @unprinted.pop() is some(output) { @spare.push(output) }
}
