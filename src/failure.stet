// The ways that a run can fail. Each one holds the message for the user.
pub type Failure = bad_input(Text) | bad_option(Text) | read_failed(Text) | write_failed(Text)
