// Keeps the household in one file, which each change replaces whole.
import io
import json
import time { Date }
import ./household { Household }
import ./refusal { Refusal }

// Gives the household as it stands today, with any renewals since it was saved.
pub data Store { folder: Path, today: Date }

pub fn Store.load(self) -> Household {
  claim if succeeds { result.is_caught_up(@today) }

  saved = io.read(@file()) catch io.Error { reason: :missing, .. } { return Household {} }
  @decode(saved)
}

// Saves a change, while other runs wait their turn, and returns the change's message.
pub fn Store.change(self, apply: readonly fn(edit Household) -> Text fails Refusal) -> Text {
  io.make_private_folders(@folder)
  var message = ""
  io.update(@file(), contents => {
    var household = if contents is some(saved) { @decode(saved) } else { Household {} }
    message = apply(edit household)
    (json.encode(household) + "\n").into_bytes()
  })

  message
}

fn Store.file(self) -> Path { "{@folder}/household.json" }

fn Store.decode(self, saved: [u8]) -> Household {
  var household = json.decode_saved<Household>(saved) catch e { fail @damaged("{e}") }

  if household.contradiction() is some(problem) { fail @damaged(problem) }
  household.catch_up(@today)
  household
}

fn Store.damaged(self, problem: Str) -> Refusal {
  Refusal { message: "{@file()} is damaged: {problem}" }
}
