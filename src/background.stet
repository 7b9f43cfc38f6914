// Leaves a joined plugin's wrapper running after its hook has ended, as a second copy of this
// program. That copy reads a request from its standard input, and answers once on its output.
import bytes { Bytes }
import error
import exec
import io
import net
import system
import ./documents { Document }
import ./wrappers { Entrant }

// This is the copy's first argument. The second is the file's name, just for `ps` to show.
const marker = "--joined-wrapper"

// It's all worked out by the hook's own process, since a name such as /dev/stdin would lead
// elsewhere for the copy.
pub data Request { document: Document, entrant: Entrant }
pub Request is Bytes

pub type Answer = entered | refused(reason: Text)
pub Answer is Bytes

// Starts the wrapper, and returns once it has entered the round or given up.
pub fn start(request: Request) -> Answer {
  options = exec.Start {
    input: :pipe,
    output: :pipe,
    error: :discard,
    group: :new_session,
    argv0: "turns",
  }

  command = exec.any_program("/proc/self/exe", [marker, request.document.full_name])
  wrapper = match exec.start_detached(command, options) {
    :started(child) => child
    :not_runnable => return :refused("the plugin's wrapper couldn't be started")
    :failed(cause) => return :refused("the plugin's wrapper couldn't be started ({cause})")
  }

  exchange(wrapper, request) else :refused("the plugin's wrapper didn't answer")
}

fn exchange(wrapper: exec.ChildId, request: Request) -> Answer? {
  input = Exec.stream(wrapper, :input) else panic("its input is a pipe")
  output = Exec.stream(wrapper, :output) else panic("its output is a pipe")
  if Net.write(input, bytes.encode(request)) is not :sent { return none }
  Net.close(input)

  // The wrapper keeps its output open, so only the answer shows where it ends.
  var received = List<u8>()
  while Net.read(output, edit received, 4096) is :ok(_) {
    if bytes.try_decode<Answer>(received) is some(answer) { return answer }
  }

  none
}

// Whether `start` began this process.
pub fn is_this_process() -> Bool { Env.args() is [first, _] and first == marker }

pub fn read_request() -> Request {
  bytes.try_decode<Request>(io.read_stdin())
    else fail error.other("{marker} is only for turns join")
}

pub fn reply(answer: Answer) {
  // If the hook has been stopped there's nobody to tell, and the round goes on without it.
  io.write_stdout(bytes.encode(answer)) catch _ {}
}
