// test/messages.stet, at the memory that README.md asks for. It takes over two minutes. Build it,
// and run it in an empty folder with PROGRAM, PORT and URL set, as `stet doc TESTS.scripts` says.
import ../test/messages

fn main() { messages.flood(memory: "1G", run_count: 450) }
