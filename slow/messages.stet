// test/messages.stet, at the memory that README.md asks for. This takes about two minutes.
import ../test/messages

fn main() { messages.flood(memory: "1G", run_count: 450) }
