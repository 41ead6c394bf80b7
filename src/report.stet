// What a command has to say about one log. Any problem makes the exit code 1.
pub data Report { lines: List<Text> = [], problems: List<Text> = [] }
