// Runs README.md's example.
import server/scenarios { write_bytes }
import ./stage { send_accepted, with_server }

with scenarios

const readme: [u8] = embed "../../README.md"
const team: [u8] = embed "../../example/team.txt"

fn code_blocks() -> List<Text> {
  page = readme.utf8_lossy()
  page.split_text("\n\n").filter(block => block.starts_with("    ")).map(block => {
    block.lines().map(line => line.trim_prefix("    ")).join("\n")
  })
}

test "README.md shows how the example's file begins" {
  shown = code_blocks().filter(block => block.starts_with("AUTH "))
  expect shown.size == 1 and team.starts_with(shown[0])
}

// Its requests are marked with ">".
test "README.md's session gets just the replies that it shows" {
  session = code_blocks().filter(block => block.contains("> ")).join("\n")
  expect not session.is_empty()

  with_server(() => {
    send_accepted("reader", team.utf8_lossy().lines().map(line => "{line}"))
    var transcript = List<Text>()
    for request in session.lines().filter_map(line => line.strip_prefix("> ")) {
      reply = write_bytes("reader", "{request}\n", 10s).bytes().utf8_lossy()
      transcript.push("> {request}\n{reply}")
    }

    expect transcript.join("") == "{session}\n"
  })
}
