// Who may do what. A moderation tool sends decisions, and a team lead may do everything.
import net
import server/auth_throttle
import server/config
import ./protocol { Request }
import ./refusal { Refusal }

pub type Role = tool | lead

pub type Tokens { tools: config.Tokens, leads: config.Tokens }

pub fn Tokens.from_env() -> Tokens {
  tools = config.tokens_from_env("TOOL_TOKENS")
  leads = config.tokens_from_env("LEAD_TOKENS")
  if tools.overlaps(leads) {
    fail config.exit_error(2, "TOOL_TOKENS and LEAD_TOKENS have a token in common")
  }

  Tokens { tools, leads }
}

pub fn Tokens.sign_in(self, socket: net.Conn, role: Role, token: Str) -> Role fails Refusal {
  // A client gets a role only if their token is found among that role's.
  claim if succeeds {
    any auth_throttle.verify_token_text(_, given, among) returned outcome {
      outcome is :valid(_)
        and given == token
        and identical(among, if result is :lead { @leads } else { @tools })
    }
  }

  known = match role {
    :tool => @tools
    :lead => @leads
  }

  match auth_throttle.verify_token_text(socket, token, known) {
    :valid(_) => role
    :invalid => fail Refusal.bad_token
    :try_later => fail Refusal.too_many_tries
  }
}

pub fn is_allowed(role: Role, request: Request) -> Bool {
  claim if role is :lead { result }
  claim if role is :tool { result == (request is :decide(_) | :list_policies) }

  match request {
    :decide(_) | :list_policies => true
    :declare(_, _) | :rename(_, _, _) | :report(_, _) => role is :lead
  }
}
