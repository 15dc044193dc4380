// The replies to requests that only read.
import ./players { Name }
import ./protocol { Query, Verb }
import ./refusal { Refusal }
import ./state { State }

// `viewer` is none for a guest.
pub fn answer(state: State, viewer: Name?, query: Query) -> Text {
  lines = match query {
    :help => Verb.all.map(verb => "{verb.form.pad_end(26)}{verb.summary}")
    :me => account(state, viewer else fail Refusal.not_signed_in)
  }

  lines.join("\n")
}

fn account(state: State, name: Name) -> List<Text> {
  ["{name} has {state.player(name).coins} coins."]
}
