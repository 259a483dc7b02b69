// The failure of a command that can't be carried out. Nothing has been saved.

pub data Refusal { message: Text }
