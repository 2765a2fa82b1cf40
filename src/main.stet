// verdicts --listen HOST:PORT
//
// Collects overlapping moderation decisions, and estimates each reviewer's habits of error.
// README.md describes the protocol. The data is kept in the folder that DATA names, or in ./data.
// TOOL_TOKENS and LEAD_TOKENS each hold a list of name:token pairs, with commas between them.

import cli
import net
import system
import tasks
import server/listener
import server/saved_state
import ./access { Tokens }
import ./analysis
import ./analyst { Analyses }
import ./privacy
import ./state { database }
import ./talk

// A connection neither reads nor changes the data until it has signed in.
claim before saved_state.Database.state inside talk.handle_connection { Tokens.sign_in returned _ }
claim before saved_state.Database.change inside talk.handle_connection { Tokens.sign_in returned _ }

// Only a lead's connection can get hold of an analysis, which is where the ratings are.
claim before analysis.analyze inside talk.handle_connection { Tokens.sign_in returned :lead }
claim before Analyses.find inside talk.handle_connection { Tokens.sign_in returned :lead }

data Options is cli.Cli {
  listen: net.Address,  // where clients connect
}

fn serve(address: net.Address, tokens: Tokens) {
  has_listened = listener.serve(
    address.host,
    address.port,
    talk.options,
    port => Console.line("listening on {address.line_with_port(port)}"),
    connection => talk.handle_connection(edit connection, tokens),
    talk.send_goodbye,
  )
  if not has_listened { tasks.quit(1) }
}

// The exit code is 2 for a bad setting, 3 if the data is in use, 4 if it's damaged, and 1 for any
// other failure.
pub fn main() {
  system.private_file_modes()  // so that this machine's other users can't read what it saves
  options = cli.read<Options>("verdicts")
  tokens = Tokens.from_env()
  with saved_state.Store = database.open(), Analyses = analyst.Cache() {
    database.upkeep().run(() => serve(options.listen, tokens))
  }
}
