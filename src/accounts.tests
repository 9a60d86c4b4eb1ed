import keys { KeyChecks }
import server/scenarios
import ./scene { refusal, with_server }

with scenarios
with Keys, KeyChecks = scene.test_keys()

test "the admin's token is a setting, so a warden is told that it can't be replaced" {
  with_server(() => { expect refusal("/accounts/1/token") == "token_is_a_setting" })
}
