// Why the program can't go on, in words for its user. main prints it, and exits with 1.
pub data Failure { message: LogLine }
