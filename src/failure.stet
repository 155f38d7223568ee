// Why the program can't start or a plan can't be saved, in words for the user.
pub data Failure { message: LogLine }
