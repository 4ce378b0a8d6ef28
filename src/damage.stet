// The failure of any code that finds a store's bytes aren't what was written.

// `what` follows "the store is damaged: " in the message.
pub data Damaged { what: Text }
