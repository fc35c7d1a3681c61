// An input that can't be used. The message tells the user what's wrong with it.
pub data Invalid { message: Text }
