// The stored rules on challenges' tokens.
import server/saved_state { Tx }
import ./state { State }
import ./tokens { Secret }

pub fn enforce(before: State, after: State, edit tx: Tx, secret: Secret) {
  kept_count =
    tx.keeps_rule("each challenge uses up a count", each_challenge_uses_up_a_count(before, after))
  proved require kept_count

  kept_secret = tx.keeps_rule(
    "a token comes from the secret, the peer and the count",
    each_token_comes_from_the_secret(before, after, secret),
  )
  proved require kept_secret
}

fn each_challenge_uses_up_a_count(before: State, after: State) -> Bool {
  goes_up_for_each = after.peers.all_changes(before.peers, (_, was, is_now) => {
    is_now?.status() != :half_open
      or was?.phase == is_now?.phase
      or after.challenges_issued > before.challenges_issued
  })

  goes_up_for_each and after.challenges_issued >= before.challenges_issued
}

fn each_token_comes_from_the_secret(before: State, after: State, secret: Secret) -> Bool {
  after.peers.all_changes(before.peers, (name, was, is_now) => {
    some(:half_open(token)) = is_now?.phase else return true
    was?.phase == is_now?.phase or token == secret.token(name, before.challenges_issued)
  })
}
