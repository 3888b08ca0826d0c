// The command can't be done, and has changed nothing.
pub data Refused { reason: Text }
