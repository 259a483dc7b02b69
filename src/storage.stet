// Keeps the household in one file, which each change replaces whole.
import io
import json
import ./household { Household }
import ./refusal { Refusal }

pub fn load(folder: Path) -> Household {
  saved = io.read(file_in(folder)) catch io.Error { reason: :missing, .. } { return Household {} }
  decode(saved, folder)
}

// Saves a change, while other runs wait their turn, and returns the change's message.
pub fn change(folder: Path, apply: readonly fn(edit Household) -> Text fails Refusal) -> Text {
  io.make_private_folders(folder)
  var message = ""
  io.update(file_in(folder), contents => {
    var household = if contents is some(saved) { decode(saved, folder) } else { Household {} }
    message = apply(edit household)
    (json.encode(household) + "\n").into_bytes()
  })

  message
}

fn file_in(folder: Path) -> Path { "{folder}/household.json" }

fn decode(saved: [u8], folder: Path) -> Household {
  json.decode_saved<Household>(saved) catch e {
    fail Refusal { message: "{file_in(folder)} is damaged: {e}" }
  }
}
