// Who a change is made for. A timer's has no caller, so it's neither of these.
import server/saved_state { Tx }

// server/api_keys names a team's key this way, and the collectors are the only team.
pub fn is_collector(tx: Tx) -> Bool { tx.caller_id.starts_with("key:") }

pub fn is_operator(tx: Tx) -> Bool { tx.caller_id != "" and not is_collector(tx) }
